// The review's result, as a document: the rework list first, and then the evidence for it.
import browser
import icons { Icon }
import locale
import ../rules/changes { changes }
import ../rules/record { findings_csv, rework_csv, verdicts_csv }
import ../rules/review { Review }
import ../rules/summary { Spread, coverage, origins, rework_ids, rework_on, safeguards, spreads }
import ./figures { Figures }
import ./follow_up { FollowUp }
import ./history { History }
import ./parts {
  ChangeSummary, EditButton, KindIcon, Marked, RulingBadge, StateBadge, StatusBadge, arrow,
  shortfall,
}
import ./sign_off { SignOff }

pub view Report(review: Review) {
  <article class="panel report">
    <header>
      <hgroup><p>"Change impact review"</p><h2>{review.title}</h2></hgroup>
      <Copies review={review}/>
    </header>
    <Figures review={review}/>
    <SignOff review={review}/>
    <ReworkList review={review}/>
    <section><h3>"Every finding"</h3><FollowUp review={review}/></section>
    <Changes review={review}/>
    <Safeguards review={review}/>
    <section><h3>"Every verdict"</h3><History review={review}/></section>
  </article>
}

view Copies(review: Review) {
  fn download(sheet: Str, name: Str) {
    Files.download(File([sheet], "{review.title} - {name}.csv"))
  }

  <div class="row">
    <button class="small" on.click={download(rework_csv(review), "rework")}>
      <Icon name={icons.download}/>"Rework list"
    </button>
    <button class="small" on.click={download(findings_csv(review), "findings")}>
      <Icon name={icons.download}/>"Findings"
    </button>
    <button class="small" on.click={download(verdicts_csv(review), "verdicts")}>
      <Icon name={icons.download}/>"Verdicts"
    </button>
    <button class="small" on.click={Window.print()}><Icon name={icons.printer}/>"Print"</button>
  </div>
}

view ReworkList(review: Review) {
  live ids = rework_ids(review)

  <section>
    <h3>"Rework list"</h3>
    if @ids.is_empty() { <p class="muted">"No item is ruled to need work."</p> }
    <ol class="entries rework">
      for id in @ids { <Rework review={review} id={id}/> }
    </ol>
  </section>
}

view Rework(review: Review, id: Str) {
  item = review.trace.item(id) else return

  <li>
    <div class="title">
      <KindIcon kind={item.kind}/>
      <b class="id">{id}</b>
      <span>{item.kind.label}</span>
      if review.trace.is_removed(id) { <StatusBadge status={:removed}/> }
      <EditButton id={id}/>
    </div>
    <Marked wording={review.trace.wording(id)}/>
    for finding in rework_on(review, id) {
      (verdict, source) = (finding.latest(), finding.link.source)
      further_up = origins(review, verdict).filter(origin => origin != source and origin != id)
      <div class="outstanding">
        <p class="reason">
          <span>{verdict.reason}</span>
          <small>
            "From {source}"
            if not further_up.is_empty() { ", after the change to {locale.list(further_up)}" }
            if review.ask(finding.link).loss() is some(loss) { ". {loss}" }
          </small>
        </p>
        <StateBadge state={finding.state}/>
      </div>
    }
  </li>
}

fn spread_words(spread: Spread) -> Text {
  parts = [
    ("Reached", spread.reached),
    ("Stopped at", spread.stopped_at),
    ("Still to judge:", spread.waiting),
  ].filter(((_, ids)) => not ids.is_empty())
  if parts.is_empty() { return "Nothing follows it." }
  parts.map(((lead, ids)) => "{lead} {locale.list(ids)}.").join(" ")
}

view Changes(review: Review) {
  live listed = changes(review.trace)
  live how_far = spreads(review)

  <section>
    <h3>"What changed, and how far it went"</h3>
    if @listed.is_empty() {
      <p class="muted">"Nothing has changed since the review began."</p>
    }
    <ul class="entries">
      for change in @listed key change.wording.id {
        <li>
          <ChangeSummary change={change}/>
          <LostLinks review={review} id={change.wording.id}/>
          if @how_far.get(change.wording.id) is some(spread) {
            <p class="spread">{spread_words(spread)}</p>
          }
        </li>
      }
    </ul>
  </section>
}

view LostLinks(review: Review, id: Str) {
  for link in review.trace.links_into(id).filter(each => review.trace.is_lost(each)) key link {
    <p class="lost">
      "Lost the link {arrow(link)}: "
      if review.verdicts.get(link) is some(verdict) {
        <RulingBadge ruling={verdict.ruling}/>
      } else {
        <StatusBadge status={:waiting}/>
      }
    </p>
  }
}

view Safeguards(review: Review) {
  live all = safeguards(review).map(id => coverage(review, id))

  <section>
    <h3>"Safeguards and their tests"</h3>
    if @all.is_empty() { <p class="muted">"This review has no safeguards."</p> }
    <ul class="coverage">
      for covered in @all {
        <li>
          <b class="id">{covered.id}</b>
          if covered.is_covered {
            <span class="badge cleared">"Covered"</span>
          } else {
            <span class="badge needs_work">{shortfall(review.status(covered.id))}</span>
          }
          if review.trace.is_removed(covered.id) {
            <span>"It was removed, and its loss hasn't been accepted."</span>
          } else {
            <span>{covered.words()}</span>
          }
        </li>
      }
    </ul>
  </section>
}
