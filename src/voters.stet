// What a majority is, and the bitmap that a packet carries, with one bit for each member.
import bitset { BitSet }

pub type SensorId = Size

// The fewest that are more than half of the full membership.
pub fn least_majority(members: Size) -> Size { members / 2 + 1 }

pub fn is_majority(count: Int, members: Size) -> Bool { count >= least_majority(members) }

pub type Voters {
  pub readonly members: Size,  // The full membership, including sensors that are dead or unheard.
  pub readonly count: Size,
  bits: BitSet,
}
  claim every id: Int {
    if @bits.has(id) { 0 <= id < @members }
  }
  claim @count == range_list(0, @members).count(id => @bits.has(id))

pub fn Voters.new(members: Size) -> Voters {
  claim result.members == members
  claim every id: Int { not result.has(id) }

  Voters { members, count: 0, bits: BitSet.new() }
}

pub fn Voters.has(self, id: Int) -> Bool { @bits.has(id) }

pub fn Voters.list(self) -> List<SensorId> { @bits.list() }

pub fn Voters.add(edit self, voter: SensorId) {
  require voter < @members
  claim @members == old @members
  claim every id: Int { @has(id) == ((old self).has(id) or id == voter) }

  spec before = @bits
  if @bits.add(voter) { @count += 1 }
  proof count_differs_at(range_list(0, @members), voter, id => before.has(id), id => @bits.has(id))
}

pub fn Voters.add_all(edit self, other: Voters) {
  require other.members == @members
  claim @members == old @members
  claim every id: Int { @has(id) == ((old self).has(id) or other.has(id)) }

  // Most of what a neighbor sends is known already, so only the new bits are visited.
  var unseen = copy other.bits
  unseen.remove_all(@bits)
  newcomers = unseen.list()
  for at, voter in newcomers {
    invariant every id: Int {
      @has(id) == ((old self).has(id) or any i in 0..at { newcomers[i] == id })
    }

    @add(voter)
  }
}

pub fn Voters.is_majority(self) -> Bool {
  claim result == (2 * range_list(0, @members).count(id => @has(id)) > @members)

  is_majority(@count, @members)
}

pub proof fn majorities_overlap(a: Voters, b: Voters) {
  require a.members == b.members, a.is_majority(), b.is_majority()
  claim any id in 0..a.members { a.has(id) and b.has(id) }

  counts_overlap(range_list(0, a.members), id => a.has(id), id => b.has(id))
}
