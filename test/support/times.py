"""Times, as the scripts send, read and wait for them."""
import time
from datetime import datetime, timedelta, timezone

SECOND, MINUTE, HOUR = timedelta(seconds=1), timedelta(minutes=1), timedelta(hours=1)
DAY, WEEK = timedelta(days=1), timedelta(weeks=1)


def now():
    return datetime.now(timezone.utc)


def this_minute():
    return now().replace(second=0, microsecond=0)


def between(begins, ends):
    return {"from": begins.isoformat(), "until": ends.isoformat()}


def instant(text):
    return datetime.fromisoformat(text.replace("Z", "+00:00"))


def sleep_until(moment):
    time.sleep(max((moment - now()).total_seconds(), 0))
