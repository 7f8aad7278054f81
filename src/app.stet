// The state of the editor, and what the teacher can do to it.
import ./text_area { TextArea }

pub data App { name: Text, worksheet: TextArea }
