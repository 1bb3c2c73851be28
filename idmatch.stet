// Decides whether each incoming record creates, updates or conflicts with a stored one, when it
// carries several exact identifiers of differing strength.

pub module

import ./matching/identifier as identifiers
import ./matching/policy as policies

pub type Identifier = identifiers.Identifier
pub type Kind = policies.Kind
pub type Policy = policies.Policy
pub type RepeatedKind = policies.RepeatedKind
