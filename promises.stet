// The terms for what `resolve` and `resolve_with_answers` claim. They speak only of the caller's
// own records and answers and of the plan, and not of how it's made.

part promises/evidence, promises/groups, promises/input, promises/placements, promises/repairs
part promises/store, promises/values

import ./matching/answer { Answer, Person }
import ./matching/blanks { is_blank, without_blank_ends }
import ./matching/decision { Decision, decisions }
import ./matching/identifier { Identifier }
import ./matching/plan { Creation, Plan, Reason, Repair, Withheld }
import ./matching/policy { Kind, Policy }
import ./matching/pool { Match }
import ./matching/record { Name, Record, as_read }
