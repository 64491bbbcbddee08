import ./incident { Incident }
import ./machines

fn caption_of(text: Str) -> Text {
  var outage = Incident(Moment.epoch())
  _ = outage.highlight(outage.add_log("app", [text]), 0)
  gather(machines.read_all(outage.logs, outage.created), outage.marks)[0].caption()
}

test caption_of {
  "[2027-01-07 02:14:45,204: INFO/MainProcess] Task pay[7] received" => "Task pay[7] received"
  "[Thu Jan 07 02:14:07.123 2027] [core:error] no route" => "[core:error] no route"
  "[02:14:07 worker[3] (é)] gave up"                     => "gave up"
  "type=AVC msg=audit(1799288045.123:456): denied a write to /var" => "denied a write to /var"
  "[web] 02:14:07 [77] up"                               => "[77] up"
  "[02:14:07] up"                                        => "up"
  "[02:14:07 never closed"                               => "never closed"
  "[02:14:07 all in brackets]"                           => "[02:14:07 all in brackets]"
}
