// Values that several modules' tests share.
import json
import time { Date }
import ./policy { Jurisdiction, Policy }

pub const policy_json: Str = embed "../example/policy.json"

pub fn date(text: Str) -> Date { Date.read(text) else panic("a test's date is valid") }

pub fn example_policy() -> Policy { json.decode_strict<Policy>(policy_json) }
pub fn north() -> Jurisdiction { example_policy().jurisdictions["North"] }
pub fn south() -> Jurisdiction { example_policy().jurisdictions["South"] }
