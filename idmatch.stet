// Decides whether each incoming record creates, updates or conflicts with a stored one, when it
// carries several exact identifiers of differing strength.

pub module

import ./matching/identifier as identifiers
import ./matching/policy as policies
import ./matching/record as records

pub type Identifier = identifiers.Identifier
pub type Kind = policies.Kind
pub type Policy = policies.Policy
pub type RepeatedKind = policies.RepeatedKind

pub type Record = records.Record
pub type InvalidRecord = records.InvalidRecord
pub type Source = records.Source
pub type Flaw = records.Flaw
