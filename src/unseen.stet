// What's on the screen, but so new that the key being handled may have been pressed before it.

// A key that's pressed while the watch is busy is read in the frame after the one that shows the
// result. So keys are known to follow a change only from the second frame after it's drawn.
const frames_until_seen = 2

pub type News =
  | question       // The watch has asked a question.
  | remark         // It has made a remark, perhaps in the same words as the last.
  | silence(Text)  // This route has a new silence.

pub type Unseen { frames_left: Map<News, Int> = Map() }

pub fn Unseen.new() -> Unseen { Unseen {} }

pub fn Unseen.add(edit self, take news: News) { @frames_left[news] = frames_until_seen }

pub fn Unseen.has(self, news: News) -> Bool { @frames_left.has(news) }

pub fn Unseen.is_empty(self) -> Bool { @frames_left.is_empty() }

pub fn Unseen.begin_frame(edit self) {
  for _, edit left in @frames_left { left -= 1 }
  @frames_left.retain((_, left) => left > 0)
}
