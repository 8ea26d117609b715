// Each command, from the bytes that it reads to the text that it prints.
import printf
import ./explaining
import ./fixing
import ./geojson_input
import ./geojson_output
import ./output { Output }
import ./shapes { Refused, Shape, SplitShape }
import ./shapes_input
import ./shapes_output

fn split_all(input: [u8]) -> List<SplitShape> {
  var done = List<SplitShape>()
  for index, shape in shapes_input.whole_shapes(input) {
    done.push(shape.split() catch refused {
      fail Refused { message: "{shapes.label(index, shape.name)}: {refused.message}" }
    })
  }

  done
}

pub fn split(input: [u8]) -> Text { shapes_output.split_shapes(split_all(input)) }

pub fn split_to_geojson(input: [u8]) -> Text { geojson_output.feature_collection(split_all(input)) }

pub fn explain(input: [u8]) -> Text {
  var text = ""
  for index, shape in split_all(input) {
    text.add("{printf.replace_control_chars(shapes.label(index, shape.name))}\n")
    for sentence in explaining.explain(shape) { text.add("  {sentence}\n") }
  }

  text
}

pub fn join(input: [u8]) -> Text {
  var done = List<Shape>()
  for index, shape in shapes_input.pieced_shapes(input) {
    done.push(shape.join() catch refused {
      fail Refused { message: "{shapes.label(index, shape.name)}: {refused.message}" }
    })
  }

  shapes_output.whole_shapes(done)
}

pub fn fix(input: [u8], adds_boxes: Bool) -> Output {
  fixing.fix(geojson_input.parse(input).root(), adds_boxes)
}
