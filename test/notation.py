"""How the models write labels and times."""

# A label's frame count is its position in this list.
LABELS = [
    f"{hour:02}:{minute:02}:{second:02};{frame:02}"
    for hour in range(24)
    for minute in range(60)
    for second in range(60)
    for frame in range(30)
    if not (second == 0 and frame < 2 and minute % 10 != 0)
]


def seconds(ms):
    return f"{ms // 1000}.{ms % 1000:03}"


def clock(ms):
    return f"{ms // 3_600_000}:{ms // 60_000 % 60:02}:{ms // 1000 % 60:02}.{ms % 1000:03}"
