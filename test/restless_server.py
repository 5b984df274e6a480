"""A server on which a large subfolder, Sub, keeps moving from Archive into Apollo and back."""
from harness import CREATED, MOVED_FROM, MOVED_TO, save_journal, save_snapshot


class RestlessServer:
    def __init__(self, depth, old_count):
        """Apollo and Archive are below `depth` other folders. Sub starts with `old_count` items,
        which have no entry: folders old-0, old-1 and so on, each with a file named plan."""
        self.rows, self.entries = [], []
        self.top, self.top_path = 0, "/d" * depth
        for _ in range(depth):
            self.top = self.add_row(self.top, "d")

        self.apollo, self.archive = self.add_row(self.top, "Apollo"), self.add_row(self.top, "Archive")
        self.sub = self.add_row(self.archive, "Sub")
        for old in range(old_count // 2):
            self.add_row(self.add_row(self.sub, f"old-{old}"), "plan")

    def add_row(self, parent, name):
        self.rows.append((len(self.rows) + 1, parent, name))
        return len(self.rows)

    def write(self, action, item, parent, name):
        """Returns the entry's sequence number."""
        self.entries.append((len(self.entries) + 1, action, item, parent, name))
        return len(self.entries)

    def make_trip(self, new_name):
        """Moves Sub in and out, and then makes a file in it, which the next trip brings in. Returns
        the last entry at which Sub was inside."""
        self.write(MOVED_FROM, self.sub, self.archive, "Sub")
        self.write(MOVED_TO, self.sub, self.apollo, "Sub")
        last_inside = self.write(MOVED_FROM, self.sub, self.apollo, "Sub")
        self.write(MOVED_TO, self.sub, self.archive, "Sub")
        self.write(CREATED, self.add_row(self.sub, new_name), self.sub, new_name)
        return last_inside

    def save(self, lost=()):
        """Writes the files journal and snapshot, without the entries whose numbers are in `lost`."""
        save_journal("journal", (entry for entry in self.entries if entry[0] not in lost))
        save_snapshot("snapshot", len(self.entries), self.rows)
