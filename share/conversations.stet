// What a conversation is made of. The asker and the advisers both see all of this.
import time { Date }
import ./details { Check, Detail, DetailKind }

pub table Topic | label: Str {
  pay           | "Pay and benefits"
  leave         | "Leave and hours"
  health        | "Health and wellbeing"
  conduct       | "Conduct and concerns"
  career        | "Career and contract"
  other         | "Something else"
}

pub type Subject = Text
  where not it.is_blank() and it.char_count() <= 120, "Enter a subject of up to 120 characters."

pub type Message = Text
  where not it.is_blank() and it.char_count() <= 5_000,
    "Write something, in up to 5,000 characters."

pub type Reason = Text
  where not it.is_blank() and it.char_count() <= 300,
    "Say why it would help, in up to 300 characters."

// An open question's status says whose turn it is.
pub type Status = with_desk | with_asker | closed

// The desk sees first whoever has waited longest, or whatever was closed last.
pub fn Status.default_sort(self) -> Str {
  if self is :closed { "-active_on" } else { "asked_on" }
}

// `check` is none if this asks for the exact detail.
pub data Request { key kind: DetailKind, reason: Reason, check: Check? = none }
  where check is none or check?.kind() == kind

pub type Event =
  | wrote(Message)
  | requested(Request)
  | released(Detail)
  | declined(DetailKind)
  | closed
  | reopened

// `adviser` is their name, or none if this was the asker.
pub data Line { key position: Int, day: Date, adviser: Text?, event: Event }

pub data Conversation {
  topic: Topic,
  subject: Text,
  asked_on: Date,
  status: Status,
  released: List<Detail>,
  lines: List<Line>,
}
