// Signing the day's offer.
part of game

// Signs today's offer, and takes its bond. If it fails, it changes nothing.
pub fn Game.sign(edit self) {
  claim succeeds == (old self).may_sign()
  claim if fails { identical(self, old self) }
  claim if succeeds {
    @contracts.offered_on(@today.day) is some(signed)
      and signed.stage is :open
      and @cash() >= 0
      and @today.has_booked(old @today, account => if account is :contracts {
        -signed.offer.customer.bond
      } else {
        0
      })
  }

  @refuse_if([:season_over, :no_offer, :already_signed, :too_many_open])
  contract = @contracts.all[@today.day - 1]
  (day, bond) = (contract.offer.day, contract.offer.customer.bond)
  @refuse_if([:short_of(bond)])

  @today.pay(:contracts, bond)
  @yard.plan.assign_contract(day, contract.treatment(@yard.plan))
  @contracts.sign(day)
}

spec fn Game.may_sign(self) -> Bool {
  @status is :playing
    and @contracts.all.count(contract => contract.stage is :open) < 2
    and any contract in @contracts.all {
      contract.offer.day == @today.day
        and contract.stage is :unsigned
        and @today.balance() >= contract.offer.customer.bond
    }
}
