// Small views that several screens draw.
import avatar { Avatar }

pub view PairAvatars(first: Str, second: Str) {
  <span class="pair-avatars" aria-hidden="true"><Avatar name={first}/><Avatar name={second}/></span>
}
