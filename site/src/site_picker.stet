// The dialog for changing to a sample or an earlier site, and for keeping sites in files.
import browser
import icons { Icon }
import json
import storage
import uploads
import widgets/dialog
import ./drawing/illustration { Thumbnail }
import ./job
import ./manual
import ./rescue
import ./rules/devices { Device }
import ./rules/samples
import ./rules/sites { Site, read_site }
import ./undo_keys { undo_or_redo }
import ./wording { capitalized }

pub view SitePicker(on.close) {
  var is_file_unreadable = false

  fn open(chosen: Site) {
    manual.open(chosen)
    on.close()
  }

  action open_file(file: File) {
    restart if running

    text = await Files.read_text(file)
    saved = read_site(text else "") else {
      @is_file_unreadable = true
      return
    }

    open(saved)
  }

  <dialog.Dialog aria-label="Sites" on.close={on.close()} on.keydown={undo_or_redo(event)}>
    <div class="stack" tabindex="-1">
      <h2>"Change to another site"</h2>
      <p class="lead">
        "Any work on {job.current.name} is set aside here, in this browser. To keep it for good, save it to a file."
      </p>
      <UnreadableSaves/>
      <ul class="entries" aria-label="Sites set aside">
        for kept in job.set_aside key json.encode(kept) {
          <SetAsideRow kept={kept} on.open={open(kept)}/>
        }
      </ul>
      <SampleCard sample={samples.hotel} emblem={:front_desk} on.open={open(value)}>
        "Sound today, but the manager wants guests to print."
      </SampleCard>
      <SampleCard sample={samples.wired_hotel} emblem={:file_server} on.open={open(value)}>
        "The same hotel, with its VLANs and addresses."
      </SampleCard>
      <SampleCard sample={samples.cafe} emblem={:till} on.open={open(value)}>
        "A small one, where the printer is closer to the till than it looks."
      </SampleCard>
      <SampleCard sample={samples.hostel} emblem={:heating} on.open={open(value)}>
        "The last installer said yes to everything. Two separations are waiting."
      </SampleCard>
      <SampleCard sample={samples.blank} emblem={:it_support} on.open={open(value)}>
        "Start from bare walls, with everything blocked."
      </SampleCard>
      if @is_file_unreadable {
        <p class="alert danger" role="alert">
          "That file isn't a saved site, so nothing has changed."
        </p>
      }
      <div class="row">
        <button
          on.click={Files.download(File([json.encode(job.current)], "{job.current.name}.json"))}
        >
          <Icon name={icons.download}/>"Save to a file"
        </button>
        <uploads.FileButton
          accept=".json"
          multiple={false}
          on.files={for file in value { open_file(file) }}
        >
          <Icon name={icons.folder_open}/>"Open a file"
        </uploads.FileButton>
        <button class="ghost end" on.click={on.close()}>"Close"</button>
      </div>
    </div>
  </dialog.Dialog>
}

view UnreadableSaves() {
  var texts = rescue.unreadable_saves()
  live other_tabs = storage.watch("site", on.outside_change: @texts = rescue.unreadable_saves())

  <ul class="entries" aria-label="Unreadable saves">
    for i, text in @texts key i {
      name = if i == 0 { "unreadable save" } else { "unreadable save {i + 1}" }
      <li class="unreadable">
        <div>
          <strong>{capitalized(name)}</strong><small>"Its text may still hold your sites."</small>
        </div>
        <button
          class="small"
          aria-label="Download {name}"
          on.click={Files.download(File([text], "{name}.txt"))}
        >
          <Icon name={icons.download}/>"Download"
        </button>
      </li>
    }
  </ul>
}

view SetAsideRow(kept: Site, on.open) {
  live separations = kept.plan.separations().size.with_noun("separation", "separations")
  live services = kept.plan.network.services.size.with_noun("service", "services")

  <li class="set-aside">
    <div>
      <strong>{kept.name}</strong><small>"Set aside, with {@separations} and {@services}"</small>
    </div>
    <button class="small" aria-label="Reopen {kept.name}" on.click={on.open()}>"Reopen"</button>
    <button class="small" aria-label="Discard {kept.name}" on.click={job.discard(kept)}>
      "Discard"
    </button>
  </li>
}

view SampleCard(sample: Site, emblem: Device, children: view(), on.open: Site) {
  <button class="plain sample-site" aria-label="Open {sample.name}" on.click={on.open(sample)}>
    <Thumbnail device={emblem} size={64}/>
    <span><strong>{sample.name}</strong><small>children()</small></span>
  </button>
}
