// A field for a name, which Save refuses if it's blank or too long.
import editing { Draft }
import unicode

// It has no `maxlength`, since the browser would cut a paste to that without a word.
pub view NameField(longest: Int, edit name: Draft<Text>, ...input) {
  // A name is trimmed as it's saved.
  live length = unicode.grapheme_count(@name.text().trim())
  live problem: Text? = if @length > longest {
    "Use {longest} characters or fewer. This has {@length}."
  } else {
    none
  }

  <input required pattern=".*\\S.*" form-problem={@problem} value={edit @name} .../>
}
