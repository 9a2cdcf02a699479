// A note's words, where they're shown without links.
import ../../src/notes { Wording }

pub view Quote(wording: Wording, ...blockquote) {
  <blockquote class="story" ...>{wording.text}<OtherName name={wording.other_name}/></blockquote>
}

pub view OtherName(name: Text?) {
  if name is some(shown) { <small class="other-name">"Also known as {shown}"</small> }
}
