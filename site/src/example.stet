// An invented infusion pump, for trying the page out.
import ./rules/questions { Ruling }
import ./rules/review { Review }
import ./rules/sheet { read_sheet }
import ./rules/trace { Link, Trace }

pub const items = """
  ID | Kind | Wording | Follows
  REQ-1 | Requirement | The pump shall limit a single bolus dose to 25 mL. |
  REQ-2 | Requirement | The pump shall sound an alarm within 30 seconds of a blocked line. |
  REQ-3 | Requirement | The pump shall record every dose that it gives. |
  REQ-4 | Requirement | The pump shall run for four hours on its battery. |
  DES-1 | Design | The dose screen accepts a bolus of 0.1 to 25.0 mL, and asks the nurse to confirm it. | REQ-1
  DES-2 | Design | The motor delivers the confirmed volume in steps of 0.05 mL, and halts on any alarm. | REQ-1, REQ-2
  DES-3 | Design | Line pressure is read every 8 seconds. Three high readings in a row raise the alarm. | REQ-2
  DES-4 | Design | Each dose is written to the log with its volume, its time and the nurse's badge. | REQ-3
  DES-5 | Design | The backlight dims after a minute on battery power. | REQ-4
  SG-1 | Safeguard | Against overdose, a second processor cuts the motor if a bolus passes 26 mL. | DES-1
  SG-2 | Safeguard | Against a missed alarm, a backup buzzer sounds if the speaker fails. | DES-3
  SG-3 | Safeguard | Against a silent stop, the pump warns 30 minutes before the battery is empty. | DES-5
  TST-1 | Test | Enter a bolus of 25.1 mL. The screen refuses it. | DES-1
  TST-2 | Test | Force the motor to run on. It's cut before 26.5 mL has been delivered. | SG-1
  TST-3 | Test | Give a 1 mL bolus of water and weigh it. It's within 5% of 1 g. | DES-2
  TST-4 | Test | Clamp the line while the pump is running. The alarm sounds within 30 seconds. | DES-3
  TST-5 | Test | Unplug the speaker and raise an alarm. The buzzer sounds. | SG-2
  TST-6 | Test | Give three doses and cut the power. All three are in the log. | DES-4
  TST-7 | Test | Run the battery down. The warning comes at least 30 minutes before the pump stops. | SG-3
  """

const new_wording = """
  REQ-1 | The pump shall limit a single bolus dose to 10 mL, or to 2 mL for a child.
  REQ-2 | The pump shall sound an alarm within 15 seconds of a blocked line.
  """

// The pump, just after two of its requirements were tightened.
pub fn review() -> Review {
  var pump = Review("Infusion pump, release 2.4", read_sheet(items).propose(Trace {}).items)
  pump.revise(read_sheet(new_wording, purpose: :new_wording).propose(pump.trace).items)
  pump
}

const first_verdicts: List<(Link, Ruling)> = [
  (Link { source: "REQ-1", target: "DES-1" }, :needs_work),
  (Link { source: "REQ-1", target: "DES-2" }, :unaffected),
  (Link { source: "REQ-2", target: "DES-2" }, :unaffected),
  (Link { source: "REQ-2", target: "DES-3" }, :needs_work),
  (Link { source: "DES-1", target: "SG-1" }, :needs_work),
  (Link { source: "DES-3", target: "SG-2" }, :unaffected),
  (Link { source: "DES-1", target: "TST-1" }, :needs_work),
]

// The same review part of the way through, for the picture on the first screen.
pub fn half_done() -> Review {
  var pump = review()
  for (link, ruling) in first_verdicts {
    pump.judge(pump.ask(link), ruling, "For the picture", Moment.from_ms(0)) catch _ {
      panic("each of these links is waiting when its turn comes")
    }
  }

  pump
}
