// The lines that more than one report has.
import ./course { Story }
import ./trial { Plan }
import ./tutor { Handover }

pub fn heading(stories: [Story], plan: Plan) -> Text {
  "{stories.size.with_noun("story", "stories")} over {plan.days.with_noun("day", "days")}, "
    + "switching after day {plan.switch_day}. "
    + "A new story may have {plan.allowance.with_noun("unmastered sound", "unmastered sounds")}.\n"
}

pub fn stories_kept(handovers: [Handover]) -> Text {
  kept = handovers.sum(handover => handover.kept())
  earned = handovers.sum(handover => handover.open_before.size)
  "Stories kept open at the handover: {kept} of {earned}.\n"
}
