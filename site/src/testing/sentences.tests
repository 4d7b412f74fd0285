// What the page says about links and damage. They're written out here, apart from words.stet.
pub const link_welcome = "Here's the urn from the link."
pub const link_warning = "{link_welcome} Playing on replaces yours. Undo brings yours back."
pub const link_apology = "That link's urn couldn't be read."
pub const damage_warning = "Some of what was saved couldn't be read."
