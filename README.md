# Expiring Share Links

An HTTP service that keeps each member's folder tree and its share links. It asks before an existing link reaches anything new.

    stet build && tmp/main    # serves http://127.0.0.1:8080, and saves its data in data/
