// The player's rotis, which are kept in this browser.
import storage
import ./rules/edge { Edge }
import ./rules/habit { Guide, guide_of, has_any_habit, tendencies_of, usual_course }
import ./rules/kitchen { Kitchen, Roti, parts_of }

live saved = storage.slot("kitchen", Kitchen())

pub live contents = @saved.value

live freehand_parts = parts_of(@contents.freehand)

pub live tendencies = tendencies_of(@freehand_parts)

pub live has_habit = has_any_habit(@tendencies)
pub live course = usual_course(@freehand_parts)
pub live guide = guide_of(@tendencies, @course, @contents.strengths)

pub fn keep(edge: Edge, drawn_with: Guide?) -> Roti {
  @saved.change(it => it.add(edge, drawn_with))
}

pub fn empty() { @saved.set(Kitchen()) }
