// The play through the umpire's eyes.
import ./camera { Camera, picture_height, picture_width }
import ./ground { Ground }

pub view EyeView(lens: Camera, ...svg) {
  <svg class="eye-view" viewBox="0 0 {picture_width} {picture_height}" role="img" ...>
    <Ground lens={lens}/>
  </svg>
}
