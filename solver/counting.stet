// Counts the solver's steps, so that a claim can limit them. A step is one pass of a loop that
// calls `step`. The count only exists in proofs, and costs nothing when the program runs.

spec data Count { steps: Int }

pub type Work { count: ProofOnly<Count> }

pub fn Work.new() -> Work { Work { count: proof_only(Count { steps: 0 }) } }

pub inline fn Work.step(edit self) { @count = proof_only(Count { steps: @count.steps + 1 }) }

pub spec fn Work.since(self, earlier: Work) -> Int { @count.steps - earlier.count.steps }
