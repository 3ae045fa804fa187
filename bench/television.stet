// The device that the benchmark times, and that deadlines/ holds to its deadlines.
import video_reserve { Layout }

// The region has 2 GiB, of which the last 512 MiB are the reserve.
pub const layout = Layout { pages: 524_288, reserve_start: 393_216, reserve_pages: 131_072 }

// A 4K frame of 10 bits, in P010, has two bytes for each sample, and half as many rows again for
// its color. That comes to 6,075 pages.
pub const row_size = 3840 * 2
pub const frame_size = row_size * 2160 * 3 / 2
pub const frame_pages = frame_size.ceil_div(layout.page_size)

pub const picture_time = 16ms
