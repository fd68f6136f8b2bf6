// What the dispatcher has turned down.

part of standby

pub type Refusal =
  // Don't send this vehicle to this post.
  | leg(Leg)
  // Leave this vehicle where it is.
  | vehicle(VehicleId)
  // Don't send anyone to this post.
  | post(DistrictId)

// Records a refusal, which lasts for `refusal_time` from now. It doesn't call back a vehicle that's
// already on its way.
export fn Mover.refuse(edit self, refusal: Refusal) fails BadInput {
  claim succeeds == @knows_of(refusal)
  claim if fails { identical(self, old self) }
  claim if succeeds {
    @refused_until[refusal]
      == max(@now + @settings.refusal_time, (old @refused_until).get(refusal) else 0)
  }

  claim every other: Refusal {
    other == refusal or @refused_until.get(other) == (old @refused_until).get(other)
  }

  claim identical(self, Mover { ..old self, refused_until: @refused_until })

  match refusal {
    :leg(leg) => {
      @check_vehicle(leg.vehicle)
      @check_post(leg.post)
    }
    :vehicle(vehicle) => @check_vehicle(vehicle)
    :post(post) => @check_post(post)
  }

  // An earlier one may last longer, if the setting has been lowered since.
  until = Int(@now) + @settings.refusal_time
  @refused_until[refusal] = max(until, @refused_until.get(refusal) else until)
}

fn Mover.is_refused(self, leg: Leg) -> Bool {
  @is_in_force(:leg(leg)) or @is_in_force(:vehicle(leg.vehicle)) or @is_in_force(:post(leg.post))
}

fn Mover.is_in_force(self, refusal: Refusal) -> Bool {
  claim result == @is_in_force_spec(refusal)

  @refused_until.get(refusal) is some(until) and @now <= until
}

fn Mover.check_post(self, post: DistrictId) fails BadInput {
  if not @town.posts.has(post) { fail :unknown_post(post) }
}
