// Why a request wasn't carried out.
import json { Json }

pub type Code =
  | bad_request
  | unknown_run
  | unknown_tree
  | unknown_handle
  | unknown_function
  | no_baseline
  | over_limit
  | duplicate_id
  | duplicate_key
  | canceled
  | failed

pub data Refusal is Json { code: Code, message: Text }

pub fn Refusal.new(code: Code, take message: Text) -> Refusal { Refusal { code, message } }

pub fn canceled() -> Refusal { Refusal(:canceled, "the request was canceled") }
