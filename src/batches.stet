// The routes that record batches of outcome counts, and read them back.
import error
import json { Json }
import server/http { Later, Request, Response }
import server/verbs { Verbs }
import ./access { Instrument, Reader }
import ./bracket { Limit }
import ./counts { Count, is_well_formed, Repetitions }
import ./options { LimitQuery, Paging }
import ./state { Batch, database, earliest_time, Name, State }
import ./timeline
import ./uploads { Saved }

pub fn add_routes(edit router: http.Router<Text>) {
  router.with(uploads.options, group => group.write("POST /detectors/:detector/batches", record))
  router.read("GET /detectors/:detector/batches/:id", show)
  router.read("GET /experiments/:experiment/batches", list)
}

data NewBatch is Json {
  id: Name,
  experiment: Name,
  taken_at: Moment,
  repetitions: Repetitions,
  counts: Map<Text, Count>,
}

data Receipt is Json { detector: Text, id: Text, repetitions: Int }

fn record(instrument: Instrument, request: Request, new: NewBatch) -> Response {
  detector = instrument.detector
  database.write(request, instrument.caller, (state, tx) => {
    access.check_instrument(state, tx.user_id, detector)
    saved = save(edit state, detector, new, tx.now)
    http.json_of(saved.status, Receipt { detector, id: new.id, repetitions: new.repetitions })
  })
}

// The instrument chooses the id, so a batch that it sends again is recognized however much later.
fn save(edit state: State, detector: Str, new: NewBatch, now: Moment) -> Saved {
  // An accepted batch is in the ledger as it was sent, even if it was taken for a repeat.
  claim if succeeds {
    state.batches.row((detector, new.id)) is some(stored)
      and stored.experiment == new.experiment
      and stored.taken_at == new.taken_at
      and stored.counts.repetitions == new.repetitions
      and stored.counts.has_just(new.counts)
  }

  claim state.batches.differs_only_at(old state.batches, (detector, new.id))
  claim if fails or result is :already { identical(state, old state) }
  claim if succeeds {
    (result is :now) == ((old state.batches).row((detector, new.id)) is none)
  }

  claim if (old state.batches).row((detector, new.id)) is none {
    succeeds == is_valid(old state, detector, new, now)
  }

  bits = state.detector(detector).bits
  if state.experiment(new.experiment).bits != bits {
    fail error.conflict(
      "The experiment and the detector have different numbers of bits.",
      code: "wrong_width",
    )
  }

  uploads.check_time(new.taken_at, now)
  counts = uploads.read_counts(bits, new.repetitions, new.counts)
  batch = Batch { experiment: new.experiment, taken_at: new.taken_at, counts }
  if state.batches.get((detector, new.id)) is some(recorded) {
    if recorded == batch { return :already }
    fail error.conflict("A different batch has that id.", code: "taken")
  }

  uploads.check_not_too_early(new.taken_at)
  state.batches.insert((detector, new.id), batch)
  :now
}

spec fn is_valid(state: State, detector: Str, new: NewBatch, now: Moment) -> Bool {
  state.detectors.row(detector)?.bits is some(bits)
    and state.experiments.row(new.experiment)?.bits == bits
    and earliest_time <= new.taken_at <= now + 5m
    and is_well_formed(bits, new.repetitions, new.counts)
}

data BatchView is Json {
  id: Text,
  experiment: Text,
  taken_at: Moment,
  repetitions: Int,
  counts: Map<Text, Int>,
}

fn show(_: Reader, request: Request, detector: Str, id: Str) -> BatchView {
  database.read(request, state => {
    batch = state.batches.get((detector, id)) else fail error.not_found("There's no such batch.")
    BatchView {
      id,
      experiment: batch.experiment,
      taken_at: batch.taken_at,
      repetitions: batch.counts.repetitions,
      counts: batch.counts.by_text(),
    }
  })
}

// `status` is "included", or else why the batch is left out of corrected totals.
data BatchSummary { detector: Text, id: Text, taken_at: Moment, repetitions: Int, status: Text }

// `drift_limit` is the one that was applied, which may be stricter than the one asked for.
data BatchPage is Json { drift_limit: Limit, batches: List<BatchSummary>, next: Text? }

// src/options.stet has the order of refusals, and says why `asked` is a Later.
fn list(
  _: Reader,
  request: Request,
  experiment: Str,
  paging: Paging,
  asked: Later<LimitQuery>,
) -> BatchPage {
  database.read(request, state => {
    _ = state.experiment(experiment)
    drift_limit = options.applied_limit(state.drift_limit, asked.read())
    options.refuse_others<Paging, LimitQuery>(request)

    rows = state.batches.all_by(it => it.in_order).under(experiment)
    page = rows.page(paging.cursor, paging.limit, ((detector, id), batch) => {
      status = match timeline.verdict_at(state, detector, batch.taken_at, drift_limit) {
        :included(_) => "included"
        :left_out(reason) => reason.name
      }

      BatchSummary {
        detector,
        id,
        taken_at: batch.taken_at,
        repetitions: batch.counts.repetitions,
        status,
      }
    })

    BatchPage { drift_limit, batches: page.items, next: page.next }
  })
}
