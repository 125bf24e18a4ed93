// What a search keeps while it visits entries. A claim can't name the calls of a closure, so a
// search passes a sink to each call, and claims which entries the sink took.
import ./rules { is_tighter }
import ./span { Entry }

pub trait Sink {
  // Whether this is an earlier state of the sink, after being given just these entries in turn.
  spec took(self, earlier: Self, entries: [Entry]) -> Bool
}

// Lists the entries.
pub data Found { entries: List<Entry> = [] }

pub Found is Sink {
  spec fn took(self, earlier: Found, entries: [Entry]) -> Bool {
    @entries == earlier.entries + entries
  }
}

pub inline fn Found.add(edit self, entry: Entry) { @entries.push(entry) }

// Lists them only for proofs, which then know what a caller's own closure was given.
pub type Visited { pub readonly entries: ProofOnly<List<Entry>> }

pub Visited is Sink {
  spec fn took(self, earlier: Visited, entries: [Entry]) -> Bool {
    @entries == earlier.entries + entries
  }
}

pub inline fn Visited.new() -> Visited { Visited { entries: proof_only([]) } }

pub inline fn Visited.add<E>(edit self, entry: Entry, visit: fn(Entry) fails E) fails E {
  visit(entry)
  @entries = proof_only(@entries + [entry])
}

// Keeps the tightest entry.
pub type Tightest { pub readonly best: Entry?, pub readonly seen: ProofOnly<List<Entry>> }
  claim @best is not some(winner) or @seen.has(winner)
  claim every entry in @seen { @best is some(best) and not is_tighter(entry, best) }

pub Tightest is Sink {
  spec fn took(self, earlier: Tightest, entries: [Entry]) -> Bool {
    @seen == earlier.seen + entries
  }
}

pub inline fn Tightest.new() -> Tightest { Tightest { best: none, seen: proof_only([]) } }

pub inline fn Tightest.add(edit self, entry: Entry) {
  claim never panics
  claim @took(old self, [entry])

  if @best is not some(other) or entry.is_tighter_than(other) { @best = entry }
  @seen = proof_only(@seen + [entry])
}
