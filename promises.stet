// The terms for what `resolve` and `resolve_with_answers` claim. They speak only of the caller's
// own records and answers and of the plan, and not of how it's made.
//
// This is where to find each rule of NOTES.md. A claim is on a call in idmatch.stet, and a law is
// in proved.stet. The proofs of claims rest on proofs/decisions_match_groups.stet.
//
// | Rule | Claimed of both calls          | Terms in promises/ | Proof in proofs/         |
// | 1    | is_accounted_for               | store              | no_mismatch_or_loss      |
// | 1    | store_has_no_new_mismatch      | store              | no_mismatch_or_loss      |
// | 4    | is_divided_by                  | evidence           | nobody_is_decided_twice  |
// | 5    | store_has_no_new_duplicate     | store              | no_second_holder         |
//
// | Rule | Of `resolve`                   |                    |                          |
// | 4    | links_are_right                | evidence           | links_are_right          |
// | 4    | reasons_are_right              | evidence           | reasons_are_right        |
// | 6    | chains_are_followed            | groups             | chains_are_followed      |
// | 6    | only_mismatches_part           | groups             | only_mismatches_part     |
// | 9    | store_loses_nothing            | store              | no_mismatch_or_loss      |
//
// | Rule | Of `resolve_with_answers`      |                    |                          |
// | 1, 9 | calls_for                      | repairs            | repairs_are_right        |
// | 8    | placements_are_heeded          | placements         | rows_go_where_placed     |
// | 8    | each_conflict_has_a_mismatch   | placements         | rows_go_where_placed     |
// | 9    | loses_only_struck_values       | repairs            | repairs_are_right        |
// | 9    | no_strike_is_undone            | repairs            | repairs_are_right        |
// |      | no_strike_has_unknown_kind     | repairs            | repairs_are_right        |
//
// | Rule | Laws                           |                    |                          |
// | 2    | meaningless_values_are_ignored |                    | (in proved.stet)         |
// | 2    | blanks_give_no_meaning         | values             | blanks_mean_nothing      |
// | 3    | order_is_ignored               |                    | (in proved.stet)         |
// | 3    | ids_are_ignored                | groups             | ids_change_no_group      |
// | 10   | case_is_ignored                | values             | case_changes_nothing     |
// |      | clean_import_goes_through      | groups             | clean_imports_go_through |
//
// Rule 7, on second imports, is only tested.

part promises/evidence, promises/groups, promises/input, promises/placements, promises/repairs
part promises/store, promises/values

import ./matching/answer { Answer, Person }
import ./matching/blanks { is_blank, without_blank_ends }
import ./matching/decision { Decision, decisions }
import ./matching/identifier { Identifier }
import ./matching/plan { Creation, Plan, Reason, Repair, Withheld }
import ./matching/policy { Kind, Policy }
import ./matching/pool { Match }
import ./matching/record { Name, Record, as_read }
