// A sentence about what was just done, which shows for a while in place of the tool's hint.
pub var latest: Text? = none

pub action say(sentence: Str) {
  restart if running

  @latest = sentence
  await sleep(8s)
  @latest = none
}

pub fn dismiss() { @latest = none }
