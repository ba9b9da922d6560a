"""The Python side of urls.stet."""
from __future__ import annotations

from urllib.parse import urlsplit

from stet import Parts


def split_one(address: str) -> Parts | None:
    # Unlike urlparse, urlsplit leaves a semicolon in the path.
    try:
        url = urlsplit(address)
        return Parts(url.scheme, url.hostname or "", url.port, url.path, url.query, url.fragment)
    except ValueError:
        return None


def split(addresses: list[str]) -> list[Parts | None]:
    return [split_one(address) for address in addresses]
