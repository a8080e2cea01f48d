// Why a later ramp can't undo the bridging of the steps that it leaves alone.
part of grading

proof fn kept_steps_stay_bridged(profile: Profile, before: Railway, after: Railway, kept: Int) {
  claim if after.opened == before.opened
      and after.starts_like(before, before.opened + kept)
      and profile.has_bridged(before, kept) {
    profile.has_bridged(after, kept)
  }
}
