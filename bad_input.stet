// Why something that the simulator passed in was refused. The call has changed nothing.
pub type BadInput =
  // There has to be one travel time for each ordered pair of districts.
  | wrong_travel_count
  // There has to be one demand for each district.
  | wrong_demand_count
  | unknown_district(Int)
  | unknown_vehicle(Int)
  | unknown_post(Int)
  | clock_went_back
