// The player's rotis, which are kept in this browser.
import storage
import ./rules/edge { Edge }
import ./rules/habit { directed_parts, guide_errors, tendency_of, usual_course }
import ./rules/kitchen { Kitchen, Roti }
import ./rules/parts { split }
import ./rules/strength { Strengths }

live saved = storage.slot("kitchen", Kitchen())

pub live contents = @saved.value

live freehand_parts = @contents.freehand.map(roti => split(roti.edge))

pub live tendencies = directed_parts.map(part => tendency_of(@freehand_parts, part))

pub live has_habit = @tendencies.any(tendency => tendency.habit is not none)
pub live course = usual_course(@freehand_parts)
pub live guide = guide_errors(@tendencies, @course, Strengths {})

pub fn keep(edge: Edge, is_guided: Bool) -> Roti { @saved.change(it => it.add(edge, is_guided)) }

pub fn empty() { @saved.set(Kitchen()) }
