// Small views that several screens draw.
import avatar { Avatar }
import icons { Icon }

pub view PairAvatars(first: Str, second: Str) {
  <span class="pair-avatars" aria-hidden="true"><Avatar name={first}/><Avatar name={second}/></span>
}

pub view DownloadLink(file: Str) {
  <a class="button ghost" href="/downloads/{file}" download="">
    <Icon name={icons.download}/>"Download CSV"
  </a>
}
