// Rules about several calls in a row. Each function makes the real calls, and is proved for every
// mover and argument. They're only here to be proved, so nothing calls them.

part of standby

// Until a refusal's time is up, nothing that's proposed goes against it, whatever the settings
// become.
pub fn refusals_hold(mover: Mover, refusal: Refusal, settings: Settings, later: Seconds) -> Move? {
  claim if succeeds and later <= mover.now + mover.settings.refusal_time and result is some(move) {
    not goes_against(move.lead, refusal)
      and not (move.backfill is some(leg) and goes_against(leg, refusal))
  }

  var told = copy mover
  told.refuse(refusal)
  told.set_settings(settings)
  told.advance_to(later)
  told.propose()
}

// A refusal is no obstacle to a leg that it doesn't name, or to any leg once its time is up.
pub fn refusals_lapse(mover: Mover, refusal: Refusal, later: Seconds, leg: Leg) -> Bool {
  claim if succeeds
      and (later > mover.now + mover.settings.refusal_time or not goes_against(leg, refusal)) {
    result
  }

  var told = copy mover, untold = copy mover
  told.refuse(refusal)
  told.advance_to(later)
  untold.advance_to(later)
  told.allows(leg) == untold.allows(leg)
}

spec fn goes_against(leg: Leg, refusal: Refusal) -> Bool {
  match refusal {
    :leg(refused) => leg == refused
    :vehicle(vehicle) => leg.vehicle == vehicle
    :post(post) => leg.post == post
  }
}
