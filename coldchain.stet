// A temperature log that shows whether anyone has edited it.
//
// A Logger gives each reading a keyed tag, which also covers the tag before it, and seals the
// count and the last tag when the trip ends. `verify` replays the log with the same key, and
// `inspect` also says whether the load stayed cold. `resume` picks a trip up again after its host
// has restarted. Each of those four is in a part of this module.
//
// Stet knows a saved type by the module that declares it, and not by an alias. So a type that hosts
// can save has to stay in its module, even where that makes an import cycle.

pub module

must be proved
must only panic explicitly

part logging, resuming, verifying, inspecting

import ./key as keys { keyed_hash }
import ./period as periods { is_period_for }
import ./reasons as failing { is_allowed, out_of_order, stopped_out_of_range }
import ./report as reports { is_report_on, lists_the_others, readings_of, report_on }
import ./sensor as one_sensor
import ./tags { reading_message, reading_tag, seal_message, seal_tag, trip_tag }
import ./terms as paperwork { refusal }
import ./verdict as verdicts { find_bad_tag, has_right_tag, verdict_on }

pub type Key = keys.Key
pub type WrongKeySize = keys.WrongKeySize
pub type Reading = tags.Reading
pub type Tag = tags.Tag

pub type Verdict = verdicts.Verdict

pub type Terms = paperwork.Terms
pub type SensorTerms = paperwork.SensorTerms
pub type Allowances = paperwork.Allowances
pub type BadTerms = paperwork.BadTerms

pub type Report = reports.Report
pub type Period = periods.Period
pub type Reason = reports.Reason
pub type SensorReport = one_sensor.SensorReport
pub type Totals = one_sensor.Totals
pub type Extremes = one_sensor.Extremes
pub type Stretch = one_sensor.Stretch
pub type Problem = one_sensor.Problem
