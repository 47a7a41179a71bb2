"""Gets a report on the Go package in the folder "service", and checks it against a real run."""
import math
import os
import re
import subprocess

OUTSIDE = "secret"  # Only text from outside the program has this word.


def write(path, text):
    os.makedirs(os.path.dirname(path) or ".", exist_ok=True)
    with open(path, "w") as file:
        file.write(text)


def read_report(text):
    """Returns each metric's ceiling, its labels' counts and examples, and its advice. None is unbounded."""
    def count(words):
        found = re.match(r"(?:at most )?([\d,]+) ", words)
        return int(found[1].replace(",", "")) if found else 0 if words == "never recorded" else None

    metrics = {}
    for section in text.split("\n\n"):
        name, verdict = section.splitlines()[0].split(": ", 1)
        rows = re.findall(r"^  (\w+|any key)  +(.*)", section, re.MULTILINE)
        labels = {label: (count(words), words.split(": ")[-1].split(", ")) for label, words in rows}
        metrics[name] = count(verdict), labels, section.splitlines()[-1].strip()
    return metrics


def output(*command):
    return subprocess.run(command, check=True, stdout=subprocess.PIPE, text=True).stdout


def report_for(recorders):
    write("recorders", recorders)
    return read_report(output(os.environ["PROGRAM"], "service", "recorders"))


def check_metric(where, real, ceiling, labels):
    """Takes each series that was emitted, as a dict."""
    assert all(series.keys() <= labels.keys() for series in real), f"{where}: a label is missing"
    for label, (count, examples) in labels.items():
        values = {f'"{series[label]}"' if label in series else "absent" for series in real}
        if count is not None:
            assert OUTSIDE not in str(values).lower(), f"{where}: outside text in {label} is bounded"
            assert len(values) <= count, f"{where}: {label} has more values"
            assert "..." in examples or values <= set(examples), f"{where}: {label} has other values"
    counts = [count for count, _ in labels.values()]
    assert (ceiling is None) == (None in counts), f"{where}: the labels and the ceiling disagree"
    if ceiling is not None:
        assert len(real) <= ceiling, f"{where}: too low"
        assert ceiling <= math.prod(counts), f"{where}: above the product"


def check_exactly(where, real, ceiling, labels, advice):
    """Checks that the report is no higher than the truth, and has the best advice."""
    def without(dropped):
        return len({tuple(series.get(label) for label in labels if label not in dropped) for series in real})

    outside = [label for label in labels if any(OUTSIDE in series.get(label, "") for series in real)]
    assert ceiling == (None if outside else len(real)), f"{where}: the ceiling isn't exact"
    for label, (count, _) in labels.items():
        exact = None if label in outside else len({series.get(label) for series in real})
        assert count == exact, f"{where}: the count of {label} isn't exact"
    if labels:
        best = outside or [min(labels, key=lambda label: without([label]))]
        saving = (", though no one label saves anything" if without(best) == ceiling
                  else f" to leave at most {without(best)} series")
        assert advice == f"drop {' and '.join(best)}{saving}", f"{where}: other advice is better"
