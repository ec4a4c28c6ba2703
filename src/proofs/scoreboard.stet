// What each change to the scores leaves alone, and how far it has got partway through a hit.
part of scoreboard

pub spec fn Scoreboard.only_counts_casts(self, before: Scoreboard) -> Bool {
  @has_same_credit(before) and @has_same_deeds(before) and @has_same_prevention(before)
}

pub spec fn Scoreboard.has_same_deeds(self, before: Scoreboard) -> Bool {
  every name: Name { @deeds(name) == before.deeds(name) }
}

pub spec fn Scoreboard.has_same_credit(self, before: Scoreboard) -> Bool {
  every name: Name {
    @score(name).own == before.score(name).own
      and @score(name).support == before.score(name).support
      and @score(name).owed == before.score(name).owed
      and every effect: Name {
        @credit(name, effect) == before.credit(name, effect)
          and @account(name, effect).owed == before.account(name, effect).owed
      }
  }
}

pub spec fn Scoreboard.has_same_prevention(self, before: Scoreboard) -> Bool {
  @has_same_prevented(before) and @has_same_rescues(before)
}

spec fn Scoreboard.has_same_prevented(self, before: Scoreboard) -> Bool {
  every name: Name {
    @score(name).self_defense == before.score(name).self_defense
      and @score(name).protection == before.score(name).protection
      and every effect: Name {
        @prevention_account(name, effect) == before.prevention_account(name, effect)
      }
  }
}

spec fn Scoreboard.has_same_rescues(self, before: Scoreboard) -> Bool {
  every name: Name { @score(name).rescues == before.score(name).rescues }
}

// ## Partway through a hit

spec fn unpaid_in(shares: [Share], caster: Name) -> Int {
  shares.sum(share => if share.caster == caster { share.unpaid } else { 0 })
}

spec fn Score.has_added_damage(self, before: Score, dealt: Int, taken: Int) -> Bool {
  @dealt == before.dealt + dealt
    and @own == before.own + dealt
    and @taken == before.taken + taken
    and self == Score { ..before, dealt: @dealt, own: @own, taken: @taken }
}

spec fn Scoreboard.has_passed(
  self,
  before: Scoreboard,
  attacker: Name,
  effect: Name,
  shares: [Share],
) -> Bool {
  every name: Name {
    (now, was) = (@score(name), before.score(name))
    earned = credit.earned_in(shares, name)
    @deeds(name) == before.deeds(name)
      and now.own
        == was.own + (if name == attacker { earned - shares.sum(share => share.amount) } else { 0 })
      and now.support == was.support + (if name == attacker { 0 } else { earned })
      and now.owed
        == was.owed - (if name == attacker { shares.sum(share => share.unpaid) } else { 0 })
      and (every other: Name {
        @account(name, other).owed
          == before.account(name, other).owed
            + if other == effect { unpaid_in(shares, name) } else { 0 }
      })
      and every other: Name {
        @credit(name, other)
          == before.credit(name, other) + if other == effect { earned } else { 0 }
      }
  }
}

spec fn Scoreboard.has_added_shares(
  self,
  before: Scoreboard,
  target: Name,
  effect: Name,
  shares: [Share],
) -> Bool {
  @has_same_credit(before)
    and @has_same_deeds(before)
    and @has_same_rescues(before)
    and every name: Name {
      (now, was) = (@score(name), before.score(name))
      earned = credit.earned_in(shares, name)
      now.self_defense == was.self_defense + (if name == target { earned } else { 0 })
        and now.protection == was.protection + (if name == target { 0 } else { earned })
        and every other: Name {
          (account, earlier) =
            (@prevention_account(name, other), before.prevention_account(name, other))
          account.earned == earlier.earned + (if other == effect { earned } else { 0 })
            and account.owed
              == earlier.owed + if other == effect { unpaid_in(shares, name) } else { 0 }
        }
    }
}
