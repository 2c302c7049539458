// Why a coin can't go in the tray. If there are several reasons, the first of these is given.
pub type Refusal = too_shrill | tray_full | no_name | long_name | trial_name | taken_name
