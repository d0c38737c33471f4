// The report's list of findings: what was found, what was done, and that it was checked.
import locale
import ../rules/findings { Finding }
import ../rules/questions { Verdict }
import ../rules/review { Review }
import ../rules/summary { all_findings }
import ./parts { StateBadge, arrow }

pub view FollowUp(review: Review) {
  live found = all_findings(review)

  if @found.is_empty() { <p class="muted">"There are no findings."</p> }
  <ol class="findings">
    for finding in @found {
      <Entry finding={finding} wording={review.trace.wording(finding.link.target).now}/>
    }
  </ol>
}

view Entry(finding: Finding, wording: Text?) {
  <li>
    <p><b class="id">{arrow(finding.link)}</b>" "<StateBadge state={finding.state}/></p>
    <dl>
      for number, verdict in finding.needs_work key number { <Given verdict={verdict}/> }
      <Worded label="When first raised" wording={finding.first().question.target.now}/>
      <Worded label="Now" wording={wording}/>
      if finding.closing is some(closing) { <Given verdict={closing}/> }
    </dl>
  </li>
}

view Given(verdict: Verdict) {
  <dt>{verdict.ruling.label}</dt>
  <dd>
    if not verdict.reason.is_empty() { <span class="given">{verdict.reason}</span> " " }
    <small class="muted">{locale.date_time(verdict.at)}</small>
  </dd>
}

view Worded(label: Str, wording: Text?) {
  <dt>{label}</dt>
  if wording is some(text) {
    <dd class="wording">{text}</dd>
  } else {
    <dd class="muted">"Removed"</dd>
  }
}
