// Whether drivers can trust one name's requests, going by what its latest connection has done.

const max_silence = 5s

pub type Standing =
  | out_of_step
  | in_step(MonotonicTime)  // This is when its latest line was answered.
  | committing              // It's in step, and can't fall silent.
  | gone                    // Its last lines may still be answered, but that changes nothing.

// `removed` has the demand's version when the commit ended. Every reply is also `answered`.
pub type Progress = answered | refused_as_full | began_commit | removed(Int) | hung_up

// The name is in step and isn't silent until this time, unless its standing changes.
pub fn Standing.trusted_until(self) -> MonotonicTime {
  match self {
    :out_of_step | :gone => MonotonicTime.distant_past()
    :in_step(answered_at) => answered_at + max_silence
    :committing => MonotonicTime.distant_future()
  }
}

pub fn Standing.is_trusted(self, now: MonotonicTime) -> Bool { now < @trusted_until() }

pub fn Standing.after(self, progress: Progress, now: MonotonicTime) -> Standing {
  // Only a finished commit puts a name in step, and only an answer ends a silence.
  claim if result.is_trusted(now) and not @is_trusted(now) {
    progress is :removed(_) or (progress is :answered and self is :in_step(_))
  }

  claim if progress is :refused_as_full | :hung_up { result is :out_of_step | :gone }
  claim if self is :out_of_step | :gone and progress is not :removed(_) {
    result is :out_of_step | :gone
  }

  if self is :gone { return :gone }
  match progress {
    :answered => if self is :out_of_step { :out_of_step } else { :in_step(now) }
    :refused_as_full => :out_of_step

    // A silent name stays so, or its commit would make the feed live before it had closed anything.
    :began_commit => if @is_trusted(now) { :committing } else { self }
    :removed(_) => :in_step(now)
    :hung_up => :gone
  }
}
