// What an administrator says about an inbox's messages: which parts name the customer, give the
// event time and the sequence number, fill each field and give the customer's other ids.
import json { Json }
import time { Timestamp }
import ./event_times { TimeFormat }
import ./names { Name }
import ./pointers { Pointer }

pub data Mapping {
  customer: CustomerRule,
  event_time: TimeRule,
  fields: FieldRules,
  links: LinkRules = [],
  sequence: SequenceRule? = none,
}

pub Mapping is Json { omits_defaults = true }

// The first of these that a message has is the one that's read. So one mapping can cover both the
// old and the new shape of a sender's messages.
pub type Paths = List<Pointer> where 1 <= it.size <= 8, "must have 1 to 8 paths"

// `lowercase` suits an email address, which senders may capitalize differently. `namespace` keeps
// one sender's 42 apart from another's.
pub data CustomerRule { paths: Paths, lowercase: Bool = false, namespace: Name? = none }

pub type LinkRules = List<LinkRule> where it.size <= 8, "must have at most 8 links"

// Another id of the same customer, such as an email address.
pub data LinkRule {
  paths: Paths,
  lowercase: Bool = false,
  namespace: Name? = none,
  placeholders: Placeholders = [],
}

pub LinkRule is Json { placeholders as "except" }

// What a sender writes when it has no real id, such as "none@example.com".
pub type Placeholders = List<Text> where it.size <= 100, "must have at most 100 ids"

// A message whose time is past `not_after` is held, so that it can't outdate every real one.
pub data TimeRule { paths: Paths, format: TimeFormat, not_after: Timestamp? = none }

// The sender's own number for an event, which orders those that have the same event time.
pub data SequenceRule { paths: Paths }

pub type FieldRules = Map<Name, FieldRule> where 1 <= it.size <= 100, "must have 1 to 100 fields"

pub data FieldRule { paths: Paths, kind: Kind, required: Bool = false }
pub FieldRule is Json { kind as "type" }

pub type Kind = text | number | boolean | json
