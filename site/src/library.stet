// The series that someone has pasted, which stay in their browser.
import json { Json }
import storage
import ./source { Source }

pub data Saved { key id: Text, source: Source }
pub Saved is Json

live slot = storage.slot("series", List<Saved>())

pub live all = @slot.value

pub fn find(id: Str) -> Source? { @all.first_where(saved => saved.id == id)?.source }

pub fn save(id: Str, source: Source) {
  saved = Saved { id, source }
  @slot.change(list => {
    if list.find_where(other => other.id == saved.id) is some(index) {
      list[index] = saved
    } else {
      list.push(saved)
    }
  })
}

pub fn remove(id: Text) { @slot.change(list => list.retain(saved => saved.id != id)) }
