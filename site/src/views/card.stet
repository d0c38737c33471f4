// One link, put to the reviewer. The wording here is drawn from the Question that the verdict
// keeps, so what she sees and what her verdict covers can't differ.
import icons { Icon }
import locale
import ../agenda
import ../place
import ../rules/findings { passing_ruling, work_since }
import ../rules/lapses { Lapse }
import ../rules/naming { named_or_counted }
import ../rules/questions { Question, Ruling, Verdict, is_opened_by_change, is_unproven_test }
import ../rules/review { Refusal, Review }
import ../rules/trace { Trace, Wording }
import ./parts { EditButton, KindIcon, Marked }

fn heading(review: Review, question: Question) -> Text {
  (trace, source, target) = (review.trace, question.link.source, question.link.target)
  if not is_opened_by_change(trace, review.verdicts, question.link) {
    return "Does {target} still need work?"
  }

  if question.target.is_removed() { return "Does removing {target} leave work to do?" }
  if is_unproven_test(trace, question.link) and question.state != :dropped {
    return "Does {target} need work to check {source}?"
  }

  "Does this change reach {target}?"
}

pub fn needs_work_label(latest_needs_work: Verdict?) -> Str {
  if latest_needs_work is none { "Needs work" } else { "Still needs work" }
}

table reason_hint(offered: Ruling) -> Str {
  :done       => "Your reason. Still needs work keeps the last if this is blank."
  :not_needed => "Your reason. Not needed takes one."
  else        => "Your reason. It's optional unless the item needs work."
}

// What the verdict that lets the item pass would say.
fn acceptance(question: Question, ruling: Ruling) -> Str {
  if ruling == :not_needed { return "Closes the finding with no work" }
  if question.target.is_removed() { return "Accepts its removal" }
  if question.state == :dropped { "It holds without this link" } else { "It holds as it's worded" }
}

// What a verdict of "needs work" would set off.
fn consequence(trace: Trace, target: Str) -> Text {
  followers = trace.links().filter(link => link.source == target).map(link => link.target)
  if followers.is_empty() { return "Goes on the rework list" }
  counted = "{followers.size} items"
  "Carries on to {locale.list(named_or_counted(followers, counted))}"
}

// A card offers Needs work, and one verdict that lets its item pass.
pub type Answer = pass | needs_work

pub type Input = click | key

// After a key the caret stays in the reason for as long as there's a card, so that she can go on
// typing. After a click it goes there only if the verdict wasn't given.
pub fn judge(seen: Question, latest_needs_work: Verdict?, answer: Answer, input: Input) {
  ruling: Ruling = match answer {
    :pass => passing_ruling(seen, latest_needs_work)
    :needs_work => :needs_work
  }

  is_given = await agenda.judge(seen, latest_needs_work, ruling)
  goes_to_reason = if input == :key { agenda.current is not none } else { not is_given }
  Window.focus(if goes_to_reason { "reason" } else { "question" })
}

pub view Card(review: Review, link: trace.Link) {
  live question = review.ask(link)
  live latest_needs_work = review.latest_needs_work(link)
  live passing = passing_ruling(@question, @latest_needs_work)
  live passable_count = agenda.passable(review, link.source).size
  live refusal: Refusal? = if agenda.refused is some((at, why)) and at == link { why } else { none }

  <article class="question" aria-labelledby="question">
    <header>
      <h2 id="question" tabindex="-1">{heading(review, @question)}</h2>
      if agenda.queue.size > 1 {
        <button class="ghost small" on.click={agenda.postpone(link)}>"Later"</button>
      }
    </header>
    if review.latest_lapse(link) is some(lapse) { <AskedAgain lapse={lapse}/> }
    <Loss trace={review.trace} question={@question} passing={@passing}/>
    <Chain trace={review.trace} question={@question}/>
    if @latest_needs_work is some(verdict) { <ToCheck needs_work={verdict} question={@question}/> }
    <footer>
      <textarea
        id="reason"
        rows="1"
        aria-label="Reason"
        aria-describedby="question"
        placeholder={reason_hint(@passing)}
        aria-invalid={@refusal == :no_reason or @refusal == :unexplained}
        value={agenda.draft(link)}
        on.input={agenda.set_draft(link, value)}
      ></textarea>
      if @refusal is some(why) { <p class="danger" role="alert">{why.message}</p> }
      <button
        class="verdict unaffected"
        aria-label={@passing.label}
        on.click={await judge(@question, @latest_needs_work, :pass, :click)}
      >
        <strong><Icon name={icons.check}/>{@passing.label}</strong>
        <small>{acceptance(@question, @passing)}</small>
      </button>
      <button
        class="verdict needs_work"
        aria-label={needs_work_label(@latest_needs_work)}
        on.click={await judge(@question, @latest_needs_work, :needs_work, :click)}
      >
        <strong><Icon name={icons.wrench}/>{needs_work_label(@latest_needs_work)}</strong>
        <small>{consequence(review.trace, link.target)}</small>
      </button>
      if @passable_count > 1 {
        <button class="ghost small pass-all" on.click={place.open(:pass_all(link))}>
          <Icon name={icons.list_checks}/>"All {@passable_count.with_commas()} unaffected…"
        </button>
      }
    </footer>
  </article>
}

view AskedAgain(lapse: Lapse) {
  live verdict = lapse.verdict

  <p class="asked-again waiting">
    <Icon name={icons.history}/>
    <span>
      "Your verdict of “{@verdict.ruling.label}” lapsed because {lapse.cause.words()}."
      if not @verdict.reason.is_empty() {
        " You had written: " <q>{@verdict.reason}</q> " "
        <button class="link" on.click={agenda.set_draft(@verdict.question.link, @verdict.reason)}>
          "Use that reason"
        </button>
      }
    </span>
  </p>
}

pub view Loss(trace: Trace, question: Question, passing: Ruling) {
  loss = question.loss() else return

  <p class="loss removed">
    <Icon name={icons.unlink}/>
    <span>
      <b>{loss}</b>
      if question.target.is_removed() and trace.item(question.link.target)?.kind == :safeguard {
        " A removed safeguard blocks sign-off until every link into it is ruled Unaffected."
        if passing != :unaffected { " {passing.label} counts as that." }
      }
    </span>
  </p>
}

// The finding that's to be checked, and what has been done since its latest Needs work.
view ToCheck(needs_work: Verdict, question: Question) {
  live since = Wording {
    id: question.link.target,
    before: needs_work.question.target.now,
    now: question.target.now,
  }

  <section class="to-check">
    <h3>"The finding to check"</h3>
    <p class="asked-for">{needs_work.reason}</p>
    <p class="since">{work_since(needs_work.question, question)}</p>
    if @since.is_changed() { <Marked wording={@since}/> }
  </section>
}

view Chain(trace: Trace, question: Question) {
  <div class="chain">
    <Origin trace={trace} question={question}/>
    <p class="joint asking">
      match question.state {
        :kept => "is followed by"
        :added => "is newly followed by"
        :dropped if question.target.is_removed() => "was followed by"
        :dropped => "was followed by, until this link was dropped"
      }
    </p>
    <Passage trace={trace} wording={question.target} class="target"/>
  </div>
}

// The upper item, and what led to it.
pub view Origin(trace: Trace, question: Question, is_editable: Bool = true) {
  for step in question.trail key step.link {
    <Passage trace={trace} wording={step.source} is_editable={is_editable} class="earlier"/>
    <p class="joint carried"><b>"{step.link.target} needs work: "</b>{step.reason}</p>
  }
  <Passage
    trace={trace}
    wording={question.source}
    is_editable={is_editable}
    class.earlier={not question.source.is_changed()}
  />
}

pub view Passage(trace: Trace, wording: Wording, is_editable: Bool = true, ...section) {
  kind = trace.item(wording.id)?.kind else return

  <section class="passage" class.changed={wording.is_changed()} ...>
    <header>
      <KindIcon kind={kind}/>
      <b class="id">{wording.id}</b>
      <span>{kind.label}</span>
      if wording.is_changed() { <span class="badge changed">{wording.verb()}</span> }
      if is_editable { <EditButton id={wording.id}/> }
    </header>
    <Marked wording={wording}/>
  </section>
}
