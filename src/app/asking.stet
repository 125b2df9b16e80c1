// The actions that ask the operator first.
part of app

// The message is chosen before the logs are read again, since that can move the highlight.
pub fn App.ask_to_hand_over(edit self, now: Moment) {
  claim outbox.write_batch never called

  id = @browser?.highlighted() else return @say(nothing_to_hand_over)
  (_, earlier) = @read_again(now) catch e { return @say(refusal(:hand_over, "{e}")) }
  line = checked_line(@watch, id) catch refused { return @say(refused.after(earlier)) }
  @ask(:hand_over(Choice { id, to: line.to }))
}

pub fn App.ask_to_release(edit self, number: BatchNumber) {
  if release_refusal(@watch, number) is some(refused) { return @say(refused) }
  @ask(:release(number))
}

fn App.ask(edit self, take question: Question) {
  @question = question
  @unseen.add(:question)
}

pub fn App.refuse_unshown_question(edit self) {
  @question = none
  @say(refusal(:hand_over, "the question doesn't fit on the screen."))
}

pub fn App.answer(edit self, is_yes: Bool, now: Moment) {
  claim before outbox.write_batch(_, _, list, _, _) {
    is_yes
      and not (old @unseen).has(:question)
      and (old @question) is some(:hand_over(asked))
      and list.size == 1
      and list[0].message == asked.id
      and list[0].to == asked.to
  }

  asked = @question else return
  if is_yes and asked.key_rules().ignores_early_yes and @unseen.has(:question) { return }
  @question = none
  if not is_yes { return }
  match asked {
    :hand_over(chosen) => @change_batches(:hand_over_one(chosen), now)
    :release(number) => @change_batches(:release(number), now)
  }
}
