// How the accusation turned out, and the evidence that shows why.
import browser
import icons { Icon }
import widgets/toasts
import ./accusation { Accusation }
import ./answers { Answers }
import ./cases { CaseId }
import ./cast { Cast, names_of, pair_name }
import ./evidence { RingCards }
import ./game { game }
import ./grounds { Grounds }
import ./inquiry { cold_questions }
import ./mystery { Mystery }
import ./rings { find_rings, shortlist }
import ./sketch { clashes }
import ./sure_ways { after_sure_way }

pub view Verdict(case: game, mystery: Mystery, made: Accusation) {
  live count = case.cast.size
  live culprit = case.cast[mystery.culprit].title

  fn start_over() {
    Window.scroll_to("masthead")
    case.start_over()
  }

  <section class="panel verdict" aria-label="Verdict">
    <h2 tabindex="-1" autofocus>
      match made.verdict {
        :proved => "Proved. It was {@culprit}!"
        :lucky => "It was {@culprit}, but you didn't prove it."
        :wrong => "It wasn't {case.cast[made.person].title}. It was {@culprit}."
      }
    </h2>
    if made.verdict == :proved {
      <Grounds case={case} made={made}/>
    } else {
      <p class="reason">
        if made.verdict == :lucky {
          "Your answers didn't clear {names_of(made.uncleared, case.cast)}. "
        }
        "These rings would have singled {@culprit} out."
      </p>
      if case.inquiry.on_file is some(file) {
        <SureWay file={file} truth={mystery.truth} cast={case.cast}/>
      } else {
        <RingCards rings={shortlist(mystery.rings, @count)} cast={case.cast}/>
      }
    }
    <Stars case={case}/>
    <footer>
      <a class="button primary" href="?case={case.id.next().slug()}">
        "Next case"<Icon name={icons.arrow_right}/>
      </a>
      <button on.click={await copy_link(case.id)}><Icon name={icons.link}/>"Copy link"</button>
      <button class="ghost" on.click={start_over()}>"Start over"</button>
    </footer>
  </section>
}

// The rings are those that the way's own answers make.
view SureWay(file: Answers, truth: Answers, cast: Cast) {
  live answers = after_sure_way(file, cast.size, cold_questions, truth)

  <RingCards rings={shortlist(find_rings(@answers, cast.size), cast.size)} cast={cast}/>
  <p class="reason">"Here's a sure way to them from the file, as it would have gone."</p>
  <ol class="sure-way">
    for pair, met in @answers.known key pair {
      if file.known.has(pair) { continue }
      <li>
        "Ask " <b>{pair_name(pair, cast)}</b> ". "
        <span class="finding" class.met={met}>
          if met { "They met." } else { "They never met." }
        </span>
      </li>
    }
  </ol>
}

fn copy_link(id: CaseId) {
  here = browser.window.location
  link = "{here.origin}{here.pathname}?case={id.slug()}"
  if await Clipboard.write(link) {
    toasts.show("Copied. A friend who opens it gets this same case.", kind: :success)
  } else {
    toasts.show("This browser wouldn't copy it. The link is {link}", kind: :warning, duration: 20s)
  }
}

view Stars(case: game) {
  asked = case.inquiry.answers.size()
  fitting = asked - clashes(case.sketch, case.inquiry.answers).size

  <ul class="stars">
    <Star is_earned={case.score.is_proved} label="Prove it">"from your answers"</Star>
    if case.id.is_cold {
      <Star is_earned={case.score.is_thrifty} label="…without hints">
        "{case.inquiry.hints.with_noun("hint", "hints")} taken"
      </Star>
    } else {
      <Star is_earned={case.score.is_thrifty} label="…within par">
        "{case.inquiry.cost()} {case.cost_label}, par {case.queue.par}"
      </Star>
    }
    <Star is_earned={case.score.sketch_fits} label="…and sketch it">
      "fits {fitting} of {asked}"
    </Star>
  </ul>
}

view Star(is_earned: Bool, label: Str, children: view()) {
  <li class.earned={is_earned}>
    <span role="img" aria-label={if is_earned { "Star earned" } else { "Star missed" }}>
      <Icon name={icons.star}/>
    </span>
    <div><b>{label}</b> <small>children()</small></div>
  </li>
}
