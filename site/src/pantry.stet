// The player's rotis, which are kept in this browser.
import storage
import ./rules/edge { Edge }
import ./rules/kitchen { Kitchen, Roti }

live saved = storage.slot("kitchen", Kitchen())

pub live contents = @saved.value

pub fn keep(edge: Edge) -> Roti { @saved.change(it => it.add(edge, false)) }

pub fn empty() { @saved.set(Kitchen()) }
