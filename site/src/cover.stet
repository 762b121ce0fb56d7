// The band across the top, with the site's name and the ways to change to another site.
import icons { Icon }
import ./job
import ./site_name
import ./site_picker { SitePicker }
import ./text_fields { TextField }

pub view Cover() {
  var is_picking = false

  <header id="top" class="cover">
    <h1><Icon name={icons.brick_wall}/>"Small Site Firewall Manual"</h1>
    <div class="tools">
      <TextField
        class="site-name"
        aria-label="Site name"
        maxlength="60"
        text={site_name.in_field}
        has_typing={site_name.has_typing}
        on.type={site_name.write(value)}
        on.take_back={site_name.take_back()}
        on.keydown.enter={site_name.finish()}
        on.blur={site_name.finish()}
      />
      <button class="ghost" on.click={@is_picking = true}><Icon name={icons.hotel}/>"Sites"</button>
      <button
        class="ghost icon"
        aria-label="Undo"
        data-tip="Undo"
        disabled={not job.can_undo}
        on.click={job.undo_step()}
      >
        <Icon name={icons.undo_2}/>
      </button>
      <button
        class="ghost icon"
        aria-label="Redo"
        data-tip="Redo"
        disabled={not job.can_redo}
        on.click={job.redo_step()}
      >
        <Icon name={icons.redo_2}/>
      </button>
    </div>
  </header>
  if @is_picking { <SitePicker on.close={@is_picking = false}/> }
}
