// The manual's frame: its cover band, its chapters, and the figure beside them.
import icons { Icon }
import widgets/tabs
import widgets/toasts
import widgets/tooltips
import ./bench { Trial }
import ./chapters/keep_apart { SeparationsChapter }
import ./chapters/rule_sheet { RuleSheet }
import ./chapters/services { ServicesChapter }
import ./chapters/test_bench { Bench }
import ./chapters/zones { ZonesChapter }
import ./connection_form { ConnectionForm }
import ./cover { Cover }
import ./ending
import ./figures/conflict { Conflict }
import ./figures/overview { Overview }
import ./job
import ./manual { Chapter }
import ./undo_keys { undo_or_redo }

view Page() {
  var trial = Trial { form: ConnectionForm { from: :guests, to: :printer, port: "631" } }

  <div
    class="manual"
    role="presentation"
    on.pointerdown={ending.begin_press()}
    on.click={ending.finish_press(event)}
    on.keydown={undo_or_redo(event)}
  >
    <Cover/>
    <tabs.Tabs
      id="chapters"
      class="chapters"
      aria-label="Chapters"
      items={Chapter.all}
      selected={manual.chapter}
      on.select={manual.turn_to(value)}
    >
      view label(chapter) { <ChapterTitle chapter={chapter}/> }
    </tabs.Tabs>
    <main>
      <tabs.Panel
        id="chapters"
        class="spread"
        class.illustrated={manual.chapter != :sheet}
        key={manual.chapter}
      >
        <section class="instructions">
          match manual.chapter {
            :separations => <SeparationsChapter/>
            :services => <ServicesChapter/>
            :zones => <ZonesChapter/>
            :sheet => <Bench trial={edit @trial}/>
          }
          <NextChapter/>
        </section>
        <section class="figure" id="figure" tabindex="-1" aria-label="Figure">
          if manual.chapter == :sheet {
            <RuleSheet marked={@trial.deciding_line(job.sheet)?.number}/>
          } else if manual.subject is :wish(wish) and manual.breach is some(breach) {
            <Conflict key={wish} wish={wish} breach={breach}/>
          } else {
            <Overview/>
          }
        </section>
      </tabs.Panel>
    </main>
    <toasts.ToastList
      class.beside-remedies={manual.chapter != :sheet and manual.breach is not none}
    />
    <tooltips.Tooltips/>
  </div>
}

view ChapterTitle(chapter: Chapter) {
  <b aria-hidden="true">{Int(chapter) + 1}</b>
  {chapter.title}
  if chapter == :separations and not job.plan.waiting.is_empty() {
    <Icon class="reminder" name={icons.hourglass}/>
  }
}

view NextChapter() {
  next = Chapter.all.get(Int(manual.chapter) + 1) else return

  <button
    class="next"
    on.click={
      manual.turn_to(next)
      Window.scroll_to("top")
    }
  >
    "Next: {next.title}"<Icon name={icons.arrow_right}/>
  </button>
}
