// Why a call was turned down. A refused call changes nothing.
import json { Json }

pub type Code = bad_request | server_full

pub data Refusal { code: Code, message: Text }
pub Refusal is Json
