// The rainy seasons over which a campaign plants. Each is numbered for its year.

pub const season_count = 5
pub type Season = Int where 0 <= it < season_count
pub const all_seasons: List<Season> = List.filled_by(season_count, season => season)
