part of notes

// The word that README.md gives for each kind of verdict.
spec fn Annotator.word_for(self, pid: Pid, verdict: Verdict) -> Str {
  all = verdict.candidates
  if all.size == 0 { return "unknown" }
  if all.size == 1 and not verdict.has_gap { return "identified" }
  first = verdicts.id_of(@boots, pid, all[0])
  if every one in all { verdicts.id_of(@boots, pid, one) == first } {
    "uncertain"
  } else {
    "ambiguous"
  }
}

spec fn Annotator.name_of(self, pid: Pid, one: Candidate) -> Text {
  wording.identity(@boots[one.boot], @boots[one.boot].lifetimes_of(pid)[one.index])
}
