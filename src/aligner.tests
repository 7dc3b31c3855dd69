const query = Query { audio: "tide.wav", from_ms: 100, to_ms: 900, lines: ["Hold \"on\""] }

fn reply_to(take sent: web.SendResult) -> Reply {
  aligner = Aligner { api: web.Client { site: web.site("https://aligner.example") } }
  var http = web.FakeHttp { replies: [sent] }
  with Http = edit http { aligner.ask(query) }
}

fn answer_to(status: u16, body: Str = "") -> Answer { reply_to(web.reply(status, body)).answer }

test "an alignment is read, and so is a misfit" {
  expect answer_to(200, `{"fits":true,"lines":[{"start_ms":150,"end_ms":700,"confidence":88}]}`)
    == :heard([Heard { span: Span { start: 150, end: 700 }, confidence: 88 }])
  expect answer_to(200, `{"fits":false}`) == :setback(:no_fit)
}

test "times that aren't whole, forward and in range are a bad answer" {
  line = each(
    `"start_ms":1.5,"end_ms":9,"confidence":90`,
    `"start_ms":-1,"end_ms":9,"confidence":90`,
    `"start_ms":9,"end_ms":9,"confidence":90`,
    `"start_ms":1,"end_ms":99999999999999999999,"confidence":90`,
    `"start_ms":1,"end_ms":9,"confidence":101`,
    `"start_ms":1,"end_ms":9`,
  )
  expect answer_to(200, `{"fits":true,"lines":[{` + line + "}]}") == :setback(:bad_answer)
}

test "a failure that may pass is silence, and any other is a refusal" {
  expect answer_to(each(408, 429, 500, 503)) == :silence
  expect answer_to(200, each("<html>", `{"fits":tr`)) == :silence
  expect reply_to(:timed_out).answer == :silence
  expect answer_to(each(302, 400, 401, 404)) == :setback(:refused)
  expect reply_to(:not_sent(:tls_mismatch)).answer == :setback(:refused)
}
