"""The game's controls by name, as selectors, and the steps that the scripts here share."""
CASES, HOW_TO_PLAY = "nav > :first-child", "nav > :last-child"
CLOSE_DIALOG = "dialog footer button"

ASK_TOOL, TRACE_TOOL = ".segmented > :first-child", ".segmented > :last-child"
HINT = ".tools > .ghost"
ACCUSE, CONFIRM_ACCUSATION = ".accuse", "dialog .primary"

# This is whichever button comes with the words below the web: Ask, or Pin this ring.
OFFERED = ".speech button"

PENCIL_MET, PENCIL_NEVER_MET, RUB_OUT = (f".choices > :nth-child({place})" for place in [1, 2, 3])


def witness(name):
    return f'.witness[aria-label="{name}"]'


def suspect(name):
    return f'[aria-label="Suspect {name}"]'


def bar(name):
    return f'[aria-label="{name}\'s stay"]'


def scissors(name):
    return f'[aria-label="Cut {name}\'s bar in two"]'


def missing_pairs(tab):
    """The buttons of a cold case's missing list, in order."""
    places = range(1, tab.count(".missing-pairs button") + 1)
    return [f".missing-pairs button:nth-of-type({place})" for place in places]


def names_in(tab):
    """The people of an open case, in order of number."""
    return tab.run("[...document.querySelectorAll('.witness')].map(button => button.ariaLabel)")


def open_case(tab, slug, awaited=".witness"):
    tab.open(f"/?case={slug}", awaited)


def open_afresh(tab, slug):
    tab.clear_storage()
    open_case(tab, slug)
    assert tab.text(".tally b") == ("3" if slug.startswith("cold-") else "0")


def choose(tab, names):
    """Chooses each of these people in turn, such as "Ivo Gus", or "Ivo-Gus Cleo-Edie"."""
    tab.click(*map(witness, names.replace("-", " ").split()))


def trace(tab, names):
    tab.click(TRACE_TOOL)
    choose(tab, names)


def accuse(tab, name):
    tab.click(ACCUSE, suspect(name), CONFIRM_ACCUSATION)
