// The group's days turn at midnight here. Norway and Sweden keep the same time.
pub const home_zone_name = "Europe/Stockholm"
