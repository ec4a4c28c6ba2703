// What each change to the scores leaves alone, and how far it has got partway through a hit.
part of scoreboard

pub spec fn Scoreboard.only_counts_casts(self, before: Scoreboard) -> Bool {
  @has_same_damage(before) and @has_same_deeds(before) and @has_same_prevention(before)
}

pub spec fn Scoreboard.has_same_deeds(self, before: Scoreboard) -> Bool {
  every name: Name { @deeds(name) == before.deeds(name) }
}

pub spec fn Scoreboard.has_same_damage(self, before: Scoreboard) -> Bool {
  @has_same_accounts(before, :damage) and every name: Name {
    (now, was) = (@score(name), before.score(name))
    now.own == was.own and now.support == was.support and now.owed == was.owed
  }
}

pub spec fn Scoreboard.has_same_prevention(self, before: Scoreboard) -> Bool {
  @has_same_accounts(before, :prevention) and every name: Name {
    (now, was) = (@score(name), before.score(name))
    now.self_defense == was.self_defense
      and now.protection == was.protection
      and now.rescues == was.rescues
  }
}

spec fn Scoreboard.has_same_accounts(self, before: Scoreboard, ledger: Ledger) -> Bool {
  every caster: Name {
    every effect: Name {
      @account(ledger, caster, effect) == before.account(ledger, caster, effect)
    }
  }
}

// ## Sums of shares

spec fn earned_in(shares: [Share], caster: Name) -> Int {
  shares.sum(share => if share.caster == caster { share.amount } else { 0 })
}

spec fn unpaid_in(shares: [Share], caster: Name) -> Int {
  shares.sum(share => if share.caster == caster { share.unpaid } else { 0 })
}

spec fn earned_by(earnings: [Earning], caster: Name) -> Int {
  earnings.sum(earning => earned_in(earning.shares, caster))
}

spec fn earned_from(earnings: [Earning], caster: Name, effect: Name) -> Int {
  earnings.sum(each => if each.effect == effect { earned_in(each.shares, caster) } else { 0 })
}

spec fn unpaid_from(earnings: [Earning], caster: Name, effect: Name) -> Int {
  earnings.sum(each => if each.effect == effect { unpaid_in(each.shares, caster) } else { 0 })
}

spec fn unpaid_total(earnings: [Earning]) -> Int {
  earnings.sum(earning => earning.shares.sum(share => share.unpaid))
}

// ## Partway through a hit

spec fn Scoreboard.has_added_dealt(self, before: Scoreboard, hit: Hit, removed: Int) -> Bool {
  every name: Name {
    (now, was) = (@score(name), before.score(name))
    dealt = if name == hit.attacker { removed } else { 0 }
    now.dealt == was.dealt + dealt
      and now.own == was.own + dealt
      and now.taken == was.taken + (if name == hit.target { removed } else { 0 })
      and now == Score { ..was, dealt: now.dealt, own: now.own, taken: now.taken }
  }
}

spec fn Score.has_added_rescue(self, was: Score, is_rescuer: Bool) -> Bool {
  @rescues == was.rescues + (if is_rescuer { 1 } else { 0 })
    and self == Score { ..was, rescues: @rescues }
}

// Whether a character has been paid what it `earned` of some shares, and nothing else has changed.
// Those shares come to `total`, and leave `unpaid` in all.
spec fn Score.is_paid(
  self,
  was: Score,
  ledger: Ledger,
  is_helped: Bool,
  earned: Int,
  total: Int,
  unpaid: Int,
) -> Bool {
  match ledger {
    :damage => @own == was.own + (if is_helped { earned - total } else { 0 })
      and @support == was.support + (if is_helped { 0 } else { earned })
      and @owed == was.owed - (if is_helped { unpaid } else { 0 })
      and self == Score { ..was, own: @own, support: @support, owed: @owed }
    :prevention => @self_defense == was.self_defense + (if is_helped { earned } else { 0 })
      and @protection == was.protection + (if is_helped { 0 } else { earned })
      and self == Score { ..was, self_defense: @self_defense, protection: @protection }
  }
}

spec fn Ledger.other(self) -> Ledger {
  if self is :damage { :prevention } else { :damage }
}

spec fn Scoreboard.has_paid_earnings(
  self,
  before: Scoreboard,
  ledger: Ledger,
  helped: Name,
  earnings: [Earning],
) -> Bool {
  (total, unpaid) = (earnings.sum(earning => earning.total()), unpaid_total(earnings))
  @has_paid_accounts(before, ledger, earnings)
    and @has_same_accounts(before, ledger.other())
    and every name: Name {
      earned = earned_by(earnings, name)
      @score(name).is_paid(before.score(name), ledger, name == helped, earned, total, unpaid)
    }
}

spec fn Scoreboard.has_paid_shares(
  self,
  before: Scoreboard,
  ledger: Ledger,
  helped: Name,
  effect: Name,
  shares: [Share],
) -> Bool {
  (total, unpaid) = (shares.sum(share => share.amount), shares.sum(share => share.unpaid))
  @has_same_accounts(before, ledger.other()) and every name: Name {
    earned = earned_in(shares, name)
    @score(name).is_paid(before.score(name), ledger, name == helped, earned, total, unpaid)
      and every each: Name {
        (now, was) = (@account(ledger, name, each), before.account(ledger, name, each))
        now.earned == was.earned + (if each == effect { earned } else { 0 })
          and now.owed == was.owed + if each == effect { unpaid_in(shares, name) } else { 0 }
      }
  }
}
