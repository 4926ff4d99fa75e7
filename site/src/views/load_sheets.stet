// Takes a file of sheets, and either refuses it or shows what loading it would change.
import icons { Icon }
import uploads
import widgets/dialog
import widgets/toasts
import ../rules/batch { Batch }
import ../rules/preview
import ../rules/sheet_file { Refusal }
import ../state
import ./marks { Mark }
import ./refusal { Reasons }

type Chosen = good(Batch) | refused(Refusal)

pub view LoadSheetsButton() {
  var name = ""
  var chosen: Chosen? = none

  action open(file: File) {
    restart if running

    bytes = await Files.read_bytes(file)
    @name = Files.name(file)
    @chosen = Chosen.good(sheet_file.read(bytes else fail Refusal.unreadable)) catch refusal {
      Chosen.refused(refusal)
    }
  }

  fn load(file: Batch) {
    if state.load(file) {
      @chosen = none
    } else {
      toasts.show("Another tab has changed the sheets. Check the preview again.", kind: :warning)
    }
  }

  <uploads.FileButton
    id="load-sheets"
    class="ghost"
    accept=".csv,text/csv"
    multiple={false}
    on.files={for file in value { open(file) }}
  >
    <Icon name={icons.upload}/>
    "Load sheets"
  </uploads.FileButton>
  if @chosen is some(chosen) {
    <dialog.AlertDialog class="sheet-file" aria-labelledby="file-title" on.close={@chosen = none}>
      match chosen {
        :good(file) => {
          <Title>"Load {@name}?"</Title>
          <Preview file={file}/>
          <footer>
            <button on.click={@chosen = none}>"Cancel"</button>
            <button class="primary" on.click={load(file)}>"Load"</button>
          </footer>
        }
        :refused(refusal) => {
          <Title>"Nothing was loaded from {@name}"</Title>
          <Reasons refusal={refusal}/>
          <footer><button on.click={@chosen = none}>"Dismiss"</button></footer>
        }
      }
    </dialog.AlertDialog>
  }
}

// The focus starts here, so that a long list is read from its top and the arrow keys scroll it.
view Title(children: view()) {
  <h2 id="file-title" tabindex="-1" autofocus>children()</h2>
}

view Preview(file: Batch) {
  live changes = preview.changed_marks(state.loaded, file, state.built_in, state.targets)

  <ul id="sheet-counts" aria-label="Sheets by year">
    for count in preview.count_sheets(file, state.surveys) {
      <li>
        <b>"{count.year}:"</b>
        " {count.new} new, {count.replaced} replaced and {count.unchanged} unchanged"
      </li>
    }
  </ul>
  <p class="alert warning">
    "A sheet replaces the whole of that plot's sheet for the year. "
    "Any species that the file leaves off it will be gone."
  </p>
  <h3>
    match @changes.size {
      0 => "No mark changes."
      1 => "1 mark changes."
      else => "{@changes.size} marks change."
    }
  </h3>
  if not @changes.is_empty() {
    <ul id="mark-changes" aria-label="Marks that change">
      for change in @changes key (change.year, change.area) {
        <li>
          <b>"{change.area.label} in {change.year}: "</b>
          <span><Mark verdict={change.before}/>"{change.before.label} to "</span>
          <span><Mark verdict={change.after}/>{change.after.label}</span>
        </li>
      }
    </ul>
  }
}
