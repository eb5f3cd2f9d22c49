// Where a unit stands with the units file, which decides the behaviors and kinds that it may have.

import addr { Addr }
import ./behavior { Behavior, Rollover }
import ./fleet { Fleet, Kind }
import ./transfer { Transfer }

// A unit's `at` line: its number, the kinds that it lists, and all of the file's kinds.
pub data Listing { line: Int, kinds: List<Kind>, all_kinds: List<Kind> }

pub type Standing =
  | no_file
  | any_kind(List<Kind>)  // of all the file's, as it has no `at` line or didn't match it
  | listed(Listing)

pub spec fn Standing.allows(self, kind: Kind) -> Bool {
  match self {
    :no_file => false
    :any_kind(kinds) => kinds.has(kind)
    :listed(listing) => listing.kinds.has(kind)
  }
}

// Returns where a unit at `address` stands as its download begins.
pub fn Standing.new(units: Fleet?, address: Addr) -> Standing {
  claim (result is :no_file) == (units is none)
  claim if units is some(file) {
    every kind: Kind { result.allows(kind) == file.allows(address, kind) }
  }

  claim (result is :listed(_)) == (units is some(file) and file.placements.has(address))
  claim if result is :listed(listing) and units is some(file) {
    file.placements.get(address)?.line == listing.line and listing.all_kinds == file.kinds
  }

  file = units else return :no_file
  placement = file.placements.get(address) else return :any_kind(file.kinds)
  :listed(Listing { line: placement.line, kinds: file.kinds_at(address), all_kinds: file.kinds })
}

fn Standing.kinds(self) -> [Kind] {
  match self {
    :no_file => []
    :any_kind(kinds) => kinds
    :listed(listing) => listing.kinds
  }
}

// Returns those of `behaviors` that the unit may have.
pub fn Standing.narrow(self, behaviors: [Behavior]) -> List<Behavior> {
  claim every candidate: Behavior {
    result.has(candidate)
      == (behaviors.has(candidate)
        and (self is :no_file or any kind: Kind { @allows(kind) and kind.includes(candidate) }))
  }

  if self is :no_file { return behaviors }
  kinds = @kinds()
  behaviors.filter(candidate => kinds.any(kind => kind.includes(candidate)))
}

// Returns the kinds that the unit may be and that still have one of the `remaining` behaviors.
pub fn Standing.remaining_kinds(self, remaining: Set<Behavior>) -> List<Kind> {
  claim every kind: Kind {
    result.has(kind) == (@allows(kind) and any candidate in remaining { kind.includes(candidate) })
  }

  @kinds().filter(kind => remaining.any(candidate => kind.includes(candidate)))
}

// Returns where the unit would stand if it had no `at` line.
pub fn Listing.without_line(self) -> Standing {
  claim result is :any_kind(_) and every kind: Kind { result.allows(kind) == @all_kinds.has(kind) }

  :any_kind(@all_kinds)
}

// Returns the kinds that the line leaves out, but that fit every reply in the unit's download and
// may have misplaced a block. Only `behaviors` are judged.
pub fn Listing.suspect_kinds(self, behaviors: [Behavior], download: Transfer) -> List<Kind> {
  unlisted = @without_line()
  listed = Set.of(Standing.listed(self).narrow(behaviors))

  // A unit can't misplace blocks that are all numbered its way. Leaving those behaviors out saves
  // most of the replay, since they're the ones that last to its end.
  at_risk = Rollover.all.filter(rollover => download.has_misnumbered(rollover))
  others = unlisted.narrow(behaviors)
    .filter(candidate => at_risk.has(candidate.rollover) and not listed.has(candidate))
  unlisted.remaining_kinds(download.suspects(others))
}

// What's said of one address never affects a download at another.
pub proof fn other_addresses_are_ignored(a: Fleet, b: Fleet, address: Addr) {
  require a.kinds == b.kinds and identical(a.placements.get(address), b.placements.get(address))
  claim Standing(a, address) == Standing(b, address)
}
