// The site's name while she's typing it.
import ./job
import ./text_fields { Typing }

var typing: Typing? = none

pub live in_field = @typing?.typed else job.current.name
pub live has_typing = @typing is not none

// Saves each keystroke, since she may reload or print without leaving the field.
pub fn write(typed: Str) {
  earlier = copy (@typing?.earlier else job.current.name)
  @typing = Typing { earlier, typed }
  job.set_name(if typed.is_blank() { earlier } else { typed.trim() })
}

// Makes all that she typed one step to undo.
pub fn finish() {
  earlier = (@typing.take() else return).earlier
  if earlier != job.current.name { job.record_rename_from(earlier) }
}

pub fn take_back() { job.set_name((@typing.take() else return).earlier) }

pub fn forget_typing() { @typing = none }
