// The project that's open, and the packing that follows from it.
import storage
import ./samples { Sample }

live saved = storage.slot("project", Sample.new_icon.project())

pub live project = @saved.value
pub live reading = @project.reading()
pub live plan = @project.plan(@reading.sprites)
pub live atlas = @plan.pack()
