// Lines a building's timbers up with each other, and averages those that match.
import ./dating { date }
import ./series { BadSeries, Series, Width }
import ./sliding { Chronology, Match, Score }
import ./years { all_years }

pub data Timber { name: Text, series: Series }

pub data Member {
  timber: Timber,
  last_ring: Int,     // counted from the mean's innermost ring, which is 1
  joined_at: Score?,  // its t-value against the mean, or none if it started the group
}

pub fn Member.first_ring(self) -> Int { @last_ring - @timber.series.size() + 1 }

pub data Group {
  members: List<Member>,  // in the order that they joined
  mean: Series,
  kept_out: List<Text> = [],  // the timbers whose last try at this group failed for a miscount
}

// The old module gave an impossible series for the mean of the group that this timber started.
pub data BadMean { first_timber: Text, problem: BadSeries }

// Of equal lengths or scores, the timber that's first in `timbers` wins.
pub fn form_groups(take timbers: List<Timber>) -> List<Group> {
  // Each timber is in exactly one group, with its own name and series.
  claim if succeeds {
    every timber: Timber {
      result.sum(group => group.count_of(timber)) == (old timbers).count_of(timber)
    }
  }

  var remaining = timbers, groups = List<Group>()
  while remaining.find_max_by(timber => timber.series.size()) is some(longest) {
    invariant every timber: Timber {
      groups.sum(group => group.count_of(timber)) + remaining.count_of(timber)
        == (old timbers).count_of(timber)
    }

    var group = Group.new(remaining.remove(longest))
    group.grow(edit remaining)
    groups.push(group)
  }

  groups
}

// Moves timbers into the group, the best first, until none of the rest can be dated against its
// mean.
fn Group.grow(edit self, edit remaining: List<Timber>) {
  claim if succeeds {
    every timber: Timber {
      @count_of(timber) + remaining.count_of(timber)
        == (old self).count_of(timber) + (old remaining).count_of(timber)
    }
  }

  loop {
    // With this first year, a date is the ring of the mean where a timber ends. The dater's range
    // is in calendar years, so it doesn't apply here.
    mean = Chronology { first_year: 1, series: copy @mean }
    var winner: (Int, Match)? = none, miscounted = List<Text>()
    for at, timber in remaining {
      match date(timber.series, mean, all_years).outcome {
        :dated(found) => if not (winner is some((_, best)) and best.t >= found.t) {
          winner = (at, found)
        }
        :undated(:slipped(_, _)) => miscounted.push(timber.name)
        :undated(_) => {}
      }
    }

    (at, found) = winner else {
      @kept_out = miscounted
      return
    }

    @join(remaining.remove(at), found)
  }
}

spec fn Group.timbers(self) -> [Timber] { @members.map(member => member.timber) }

spec fn Group.count_of(self, timber: Timber) -> Int { @timbers().count_of(timber) }

fn Group.new(take timber: Timber) -> Group {
  mean = timber.series
  Group { members: [Member { timber, last_ring: mean.size(), joined_at: none }], mean }
}

// The year of `found` is the ring of the mean where the timber ends.
fn Group.join(edit self, take timber: Timber, found: Match) {
  claim identical(@timbers(), (old self).timbers() + [old timber])

  added_inside = max(timber.series.size() - found.year, 0)
  @members.push(Member { timber, last_ring: found.year, joined_at: found.t })
  for edit member in @members { member.last_ring += added_inside }
  @mean = Series.detrend(mean_widths(@members)) catch problem {
    fail BadMean { first_timber: @members[0].timber.name, problem }
  }
}

// Each member overlaps one that joined before it, so no ring of the mean is without an index.
fn mean_widths(members: [Member]) -> List<Width> {
  rings = members.map(member => member.last_ring).max() else panic("a group has a member")
  List.filled_by(rings, at => {
    indices =
      members.filter_map(member => member.timber.series.indices.get(at + 1 - member.first_ring()))
    Width(F64(rounded_average(indices)))
  })
}

fn rounded_average(indices: [Int]) -> Int {
  require not indices.is_empty()

  // It's the nearest whole number, and a half goes up.
  claim (2 * result - 1) * indices.size <= 2 * indices.sum() < (2 * result + 1) * indices.size

  (2 * indices.sum() + indices.size).floor_div(2 * indices.size)
}
