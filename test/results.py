"""Prints the result of each check, for the scripts here, and remembers whether any failed."""

failures = []


def report(is_right, what):
    print(f"{'ok' if is_right else 'FAILED'}: {what}")
    if not is_right:
        failures.append(what)


def exit_code():
    return 1 if failures else 0
