// Turns a failure into a response.
import error
import json
import server/http

// A refusal that names a part or a tram has those in a sentence, which keeps them out of the log.
// Its values are also sent as fields of their own, for programs to read.
pub fn respond(request: http.Request, failure: error.Error) -> http.Response {
  (sentence, values) = failure.sentence() else return http.json_errors(request, failure)
  var message = copy sentence
  for (name, value) in values { message = message.replace("\{{name}}", value) }

  var body = json.object().put("error", message).put("code", failure.client_code())
  for (name, value) in values { body = body.put(name, value) }

  http.json(failure.status, body.finish())
}

pub fn conflict(code: Literal, sentence: Literal, values: [(Text, Text)] = []) -> error.Error {
  error.with_sentence(error.conflict(code: "{code}"), sentence, values)
}

pub fn unknown(code: Literal, sentence: Literal, values: [(Text, Text)]) -> error.Error {
  error.with_sentence(error.new(404, code: "{code}"), sentence, values)
}

pub fn check_has_passed(time: Moment, now: Moment, if_not: Literal) {
  claim fails == (time > now)

  if time > now { fail error.bad_request("{if_not}", "in_the_future") }
}
