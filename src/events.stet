// The timeline of a simulation. Drives are numbered from 1 here.
import json { Json }
import ./lessons { Day }

// An event with no family is about the school alone.
pub data Event { day: Day, family: Text?, what: Happening }

pub type Happening =
  | link_sent(Transfer)
  | opened(Opening)
  | mailed(Mailing)
  | copied(Drive)
  | lost(Drive)    // what the post did, which no node is told
  | missed(Drive)  // what the school concluded, rightly or not
  | returned(Drive)
  | replaced(Drive)
  | retired(Drive)  // it came back after it had been replaced
  | crashed
  | restarted

pub Happening is Json { tag = :member("type") }

pub data Transfer { lesson: Text, revision: Int, pieces: Int, arrived: Int }
pub data Opening { lesson: Text, revision: Int }
pub data Mailing { parcel: Int, drive: Int, pieces: Int }
pub data Drive { drive: Int }

pub fn Drive.new(position_in_pool: Int) -> Drive { Drive { drive: position_in_pool + 1 } }

pub fn Event.line(self) -> Text {
  what = match @what {
    :link_sent(sent) => {
      pieces = sent.pieces.with_noun("piece", "pieces")
      "link sends {pieces} of {sent.lesson} rev {sent.revision}, {sent.arrived} received"
    }
    :opened(opening) => "{opening.lesson} opens in rev {opening.revision}"
    :mailed(mailing) => {
      pieces = mailing.pieces.with_noun("piece", "pieces")
      "parcel {mailing.parcel} is mailed with {pieces} on drive {mailing.drive}"
    }
    :copied(copied) => "drive {copied.drive} is copied and mailed back"
    :lost(lost) => "drive {lost.drive} is lost in the post"
    :missed(missed) => "the school gives up on drive {missed.drive} and reassigns its pieces"
    :returned(returned) => "drive {returned.drive} is back at the school"
    :replaced(replaced) => "drive {replaced.drive} is replaced"
    :retired(retired) => "an old drive {retired.drive} turns up at the school and is retired"
    :crashed => "crashes"
    :restarted => "restarts"
  }

  "day {@day}: {@family else "school"}: {what}"
}
