// The field that a table is pasted into, or that a file is dropped on.
import icons { Icon }
import locale
import uploads
import ../rules/edits { Problem }
import ../rules/sheet { Sheet }
import ./parts { AndMore }

const most_problems_shown = 6

pub view PasteField(edit text: Text, label: Str, placeholder: Str) {
  var is_unreadable = false

  action load(files: List<File>) {
    restart if running

    loaded = await Files.read_text(files.first() else return)
    @is_unreadable = loaded is none
    if loaded is some(contents) { @text = contents }
  }

  <uploads.DropZone class="paste" on.files={load(value)}>
    <textarea
      aria-label={label}
      placeholder={placeholder}
      spellcheck="false"
      wrap="off"
      value={edit @text}
      on.input={@is_unreadable = false}
    ></textarea>
    <div class="row">
      <uploads.FileButton
        class="small"
        accept=".csv,.tsv,.txt,.md"
        multiple={false}
        on.files={load(value)}
      >
        <Icon name={icons.upload}/>"Choose a file"
      </uploads.FileButton>
      <small class="muted">"or drop one here"</small>
    </div>
    if @is_unreadable {
      <p class="danger" role="alert">
        "That file isn't UTF-8 text. Save it as CSV UTF-8, or copy its cells."
      </p>
    }
  </uploads.DropZone>
}

pub view Problems(problems: [Problem]) {
  if problems.is_empty() { return }

  <ul class="problems" role="alert">
    for index, problem in problems[..min(problems.size, most_problems_shown)] key index {
      <li>{problem.words()}</li>
    }
    <AndMore total={problems.size} most_shown={most_problems_shown}/>
  </ul>
}

pub view IgnoredColumns(sheet: Sheet) {
  if sheet.ignored_columns.is_empty() { return }

  <p class="ignored warning">"These columns aren't read: {locale.list(sheet.ignored_columns)}."</p>
}
